.booking { width: min(28rem, 100vw); }
.booking::backdrop { background: rgb(0 0 0 / 12%); }
header, .sailing { display: flex; align-items: center; justify-content: space-between; gap: 0.75rem; }
header { margin: 0; }
h2 { font-size: 1.4rem; overflow-wrap: anywhere; }
h3 { margin: 1.5rem 0 0.5rem; font-size: 0.95rem; }
p { margin: 0.3rem 0 0.8rem; font-size: 0.9rem; }
ol, ul { display: grid; margin: 0.8rem 0; padding: 0; list-style: none; }
ul { gap: 0.4rem; }
li { margin: 0; }

.sailing { padding: 0.55rem 0.75rem; border: 1px solid var(--border); border-radius: var(--radius); }
.sailing.pinned { border-color: var(--primary-text); background: var(--selected); }
.sailing small { display: block; color: var(--muted-foreground); }
.sailing .badge { margin-inline-start: 0.5rem; }
.sailing button { flex: none; }
.wait { margin-inline-start: 1.2rem; padding: 0.7rem 0 0.7rem 0.9rem; border-inline-start: 2px dotted var(--input); font-size: 0.85rem; }
