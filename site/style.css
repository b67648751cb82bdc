@import "stet/look";

@palette { color: #17527d; gray: cool }

:root {
  --radius: 8px;
  --font-heading: "Iowan Old Style", "Palatino Linotype", Palatino, Georgia, serif;
  print-color-adjust: exact;
}

html, body { background: light-dark(#f6f4ee, var(--background)); }

/* The frame */

.page { --margin: max(clamp(0.75rem, 2vw, 1.5rem), (100vw - 100rem) / 2); }
main { padding: 0 var(--margin) 3rem; }

.masthead {
  display: flex;
  flex-wrap: wrap;
  align-items: center;
  gap: 0.6rem 0.8rem;
  padding: 0.7rem var(--margin);
  background: #10283d;
  color: #fff;
  border-bottom: 3px solid #c9a24b;
}

.masthead > svg { width: 2rem; height: 2rem; color: #e0bd6c; }
.masthead hgroup { flex: 1 1 14rem; display: block; min-width: 0; }
.masthead h1 { margin: 0; font-size: 1.35rem; line-height: 1.2; overflow-wrap: anywhere; }
.masthead hgroup p { margin: 0; color: #e0bd6c; font-size: 0.7rem; letter-spacing: 0.12em; text-transform: uppercase; }

h2 { margin: 0; font-family: var(--font-heading); }

.toolbar { display: flex; flex-wrap: wrap; align-items: center; justify-content: space-between; gap: 0.6rem 1rem; margin-block: 0.8rem; }
.toolbar .link { color: var(--destructive); font-weight: 600; }
.card { padding: 0.9rem 1rem; border: 1px solid var(--border); border-radius: var(--radius); }
.entry-buttons { display: flex; flex: none; justify-content: end; }

/* The plan */

.plan { display: grid; grid-template-columns: 22rem minmax(0, 1fr); align-items: start; gap: 1rem; }
.findings { display: grid; grid-template-columns: minmax(0, 1fr); gap: 1rem; }
.findings .card:not(.verdict) h2 { font-size: 1.1rem; }
.delays .notes { margin-top: 0.2rem; }
.delays li { display: flex; align-items: center; justify-content: space-between; gap: 0.5rem; }
.priority { display: grid; gap: 0.4rem; }
.priority .segmented { width: 100%; }
.priority button { flex: 1; }
.notes { display: grid; gap: 0.6rem; margin: 0.6rem 0 0; padding: 0; list-style: none; font-size: 0.9rem; }
.notes p { margin: 0; color: var(--muted-foreground); font-size: 0.85rem; }
.notes .now { color: var(--foreground); }

@media (max-width: 66rem) {
  .plan { grid-template-columns: minmax(0, 1fr); }
}

.cargo-name { display: inline-flex; align-items: center; gap: 0.35rem; text-align: start; overflow-wrap: anywhere; }
.cargo-name:hover { text-decoration: underline; }
.cargo-name::before { content: ""; flex: none; width: 0.65rem; height: 0.65rem; border-radius: 3px; background: var(--cargo); }
.cargo-name svg { display: block; width: 0.8rem; height: 0.8rem; color: var(--muted-foreground); }

/* The tables of shipments, vessels and ports */

/* Where a row has become a card, its voyage gets a line to itself. */
.register td:has(.voyage) { flex-basis: 100%; }

.register > header { display: flex; flex-wrap: wrap; align-items: center; gap: 0.5rem; margin-bottom: 0.8rem; }
.register > header p { flex: 1 1 18rem; margin: 0; color: var(--muted-foreground); }
.voyage { display: flex; flex-wrap: wrap; gap: 0.3rem 0; margin: 0; padding: 0.3rem 0; list-style: none; text-align: start; }
.voyage li { position: relative; margin: 0; padding-inline-end: 2rem; line-height: 1.3; }
.voyage li:not(:last-child)::after { content: "→"; position: absolute; top: 0; right: 0.55rem; color: var(--input); }
.voyage small { display: block; }

/* Forms */

dialog.editor { width: min(38rem, 100vw - 1.5rem); max-width: none; margin-top: 8vh; max-height: 86vh; }
dialog.editor h2 { font-size: 1.35rem; }
.fields { display: grid; grid-template-columns: repeat(auto-fit, minmax(13rem, 1fr)); align-items: start; gap: 0.8rem; }
.fields > button { place-self: end start; }

.calls { display: grid; gap: 0.4rem; }
.call { display: grid; grid-template-columns: minmax(0, 1fr) 9.5rem 9.5rem 3.6rem; align-items: center; gap: 0.4rem; }
.call > * { width: 100%; min-width: 0; font-weight: inherit; }

@media (max-width: 38rem) {
  .calls { gap: 1rem; }
  .call { grid-template-columns: 1fr 1fr 3.6rem; }
  .call > :first-child { grid-column: 1 / -1; }
}

.preview { padding: 0.7rem 0.9rem; border-radius: var(--radius); background: var(--success-soft); }
.preview.broken { background: var(--destructive-soft); }
.preview p { margin: 0.15rem 0 0; }

/* Each shipment has one of these colors. None is red, which is kept for limits. */

.cargo-0 { --cargo: #3f7fbf; }
.cargo-1 { --cargo: #e3b23c; }
.cargo-2 { --cargo: #3aa598; }
.cargo-3 { --cargo: #8f72c6; }
.cargo-4 { --cargo: #9dbb52; }
.cargo-5 { --cargo: #a67c52; }
.cargo-6 { --cargo: #7cc4e8; }
.cargo-7 { --cargo: #d993c4; }
.cargo-8 { --cargo: #3f8552; }
.cargo-9 { --cargo: #ee9c5d; }
.cargo-10 { --cargo: #525fa8; }
.cargo-11 { --cargo: #8b98a5; }

@media print {
  .tools, .entry-buttons, .toolbar .primary, .verdict article > button { display: none; }
}
