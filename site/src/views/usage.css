.usage { display: inline-flex; align-items: center; flex-wrap: wrap; gap: 0 0.6rem; white-space: nowrap; }
.bar { width: 4.5rem; height: 0.4rem; overflow: hidden; border-radius: 1rem; background: var(--accent); }
.bar span { display: block; height: 100%; background: var(--chart-1); }
.danger { font-weight: 600; }
.danger .bar span { background: var(--destructive); }
