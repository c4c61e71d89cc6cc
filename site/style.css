@import "stet/look";

@palette { color: #17697a; gray: cool }

/* Amber always means a tool going in, and red a late job or a tool coming out. */
:root {
  --radius: 6px;
  --floor: light-dark(#f1f3f4, #101518);
  --bench: light-dark(#e2e7ea, #182025);
  --paper: light-dark(#fff, #222c33);
  --rule: light-dark(#cdd5da, #36434c);
  --steel: light-dark(#17697a, #2b8496);
  --swap: #f7b731;
  --on-swap: #2d2000;
  --knock-on: #e2661a;
  --fixture: #9fb0ba;
  --late: light-dark(#be2a22, #ff8d85);
  --rush: light-dark(#7a35c2, #c9a0f5);
  --good: light-dark(#176d3c, #6fd69a);
  --figures: ui-monospace, "SF Mono", Menlo, Consolas, monospace;
}

html, body { background: var(--floor) }
h1, h2, h3, p { margin: 0 }
main { padding: 1rem 1.25rem 4rem }

.top {
  display: flex;
  flex-wrap: wrap;
  align-items: center;
  gap: .5rem 2rem;
  padding: .6rem 1.25rem;
  background: #17232b;
  color: #f1f3f4;
}

.top h1 {
  display: flex;
  align-items: center;
  gap: .5rem;
  font-size: 1.1rem;
  font-weight: 800;
  letter-spacing: .06em;
  text-transform: uppercase;
}

.top h1 svg { color: var(--swap) }
.top [role=tablist] { border: 0; box-shadow: none }
main > [role=tabpanel] { margin: 0; padding: 0 }
.top .actions { display: flex; align-items: center; gap: .4rem; margin-inline-start: auto }
.top .primary { background: var(--swap); color: var(--on-swap); font-weight: 600 }

.flag {
  display: inline-flex;
  align-items: center;
  gap: .15rem;
  padding: .05rem .4rem;
  border-radius: 3px;
  color: var(--paper);
  font-size: .7rem;
  font-weight: 700;
}

.flag.late { background: var(--late) }
.flag.rush { background: var(--rush) }
.flag.best { background: var(--good) }
.flag.locked { background: var(--muted-foreground) }

/* The board's cards are the rows of extra/sortable. */
.sortable-row {
  align-items: start;
  gap: .1rem;
  padding: .55rem .6rem .55rem .1rem;
  border: 0;
  border-inline-start: 4px solid var(--steel);
  border-radius: 6px;
  background: var(--paper);
  box-shadow: 0 1px 2px #0003;
}

.sortable-row:has(.is-rush) { border-color: var(--rush) }
.sortable-row:has(.is-late) { border-color: var(--late) }

.sortable-handle {
  width: 1.5rem;
  min-width: 0;
  height: 1.5rem;
  min-height: 0;
  padding: 3px 6px;
  opacity: .6;
}

.job button.icon { width: 1.5rem; min-width: 0; height: 1.5rem; min-height: 0; padding: .3rem }

.form-dialog { width: min(36rem, 100vw - 1rem); max-width: none }
.form-dialog:has(.pockets) { width: min(44rem, 100vw - 1rem) }
.form-dialog .delete { margin-inline-end: auto; color: var(--late) }

.fields {
  display: grid;
  grid-auto-flow: column;
  grid-auto-columns: minmax(0, 1fr);
  align-items: end;
  gap: .75rem;
}

.panel {
  padding: 1rem 1.25rem;
  border-radius: 10px;
  background: var(--paper);
  box-shadow: 0 1px 2px #0002;
}

.toolbar { display: flex; flex-wrap: wrap; align-items: center; gap: .5rem; margin-block: .75rem }
.toolbar > :first-child { flex: 1 1 20rem }
.toolbar select { width: auto; max-width: 14rem }
.reading { max-width: 72rem; margin-inline: auto }
.crib tr { --row-background: var(--paper) }

@media screen and (max-width: 52rem) {
  main { padding-inline: .6rem }
  .top { gap: .25rem; padding: .5rem .6rem 0 }
  .top h1 { font-size: .95rem }
  .top [role=tablist] { order: 1; width: 100% }
}

@media screen and (max-width: 32rem) {
  .top .wording { position: absolute; width: 1px; overflow: hidden; clip-path: inset(50%) }
}

@media print {
  html, body { background: none }
  main { padding: 0 }
  .top, .toolbar, [role=tablist] { display: none }
}
