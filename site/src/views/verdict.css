.verdict { --tone: var(--success); border-top: 4px solid var(--tone); }
.verdict.broken { --tone: var(--destructive); }
.verdict h2 { display: flex; align-items: center; gap: 0.5rem; color: var(--tone); font-size: 1.35rem; }
p { margin: 0.2rem 0 0; font-size: 0.87rem; }
p:not(.danger) { color: var(--muted-foreground); }

article { display: grid; gap: 0.45rem; margin-top: 0.8rem; padding-top: 0.7rem; border-top: 1px solid var(--border); }
article p { margin-top: -0.45rem; }
.breach + p { margin-top: 0; }
header, dl > div { display: flex; justify-content: space-between; align-items: baseline; gap: 0.75rem; }
h3 { margin: 0; font-size: 1rem; }
article > button { height: auto; min-height: 1.9rem; padding-block: 0.25rem; white-space: normal; }
.raise { flex: none; font-size: 1.05rem; }

.breach { padding: 0.45rem 0.65rem; border-radius: 6px; background: var(--muted); }
.breach .badge { margin-top: 0.35rem; }
dl { display: grid; grid-template-columns: minmax(0, 1fr); gap: 0.1rem; margin: 0; font-size: 0.85rem; }
dt { color: inherit; }
dt small { display: block; margin: -0.15rem 0 0 1rem; font-size: 0.75rem; }
dd { flex: none; margin: 0; font-variant-numeric: tabular-nums; }
.total > * { font-weight: 600; }
