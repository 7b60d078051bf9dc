.gauge {
  display: grid;
  grid-template-columns: minmax(0, 1fr);
  gap: .2rem;
  padding: .4rem .75rem .5rem;
  border-top: 3px solid var(--thread);
  border-radius: 12px;
  background: var(--panel);
  color: var(--faded);
  font-size: .85rem;
}
.second { grid-area: second-gauge; }
.first { grid-area: first-gauge; }
p { display: flex; align-items: baseline; justify-content: space-between; margin: 0; line-height: 1.25; white-space: nowrap; }
strong { overflow: hidden; text-overflow: ellipsis; color: var(--thread); font: 700 1.45em var(--font-heading); }
b { color: var(--wool); }
.strength { flex-wrap: wrap; column-gap: .3rem; }
.applause { padding-inline-start: .3rem; }
.applause b { color: var(--gold); font-size: 1.7em; }

.pips, .backs { display: flex; gap: 2px; }
.pips i { flex: 1; height: .7em; border-radius: 2px; background: var(--line); transition: background .8s; }
.pips .lit { background: var(--thread); }
.pips .lit.promised { background: none; box-shadow: inset 0 0 0 1.5px var(--gold); transition-duration: .15s; }
@media (forced-colors: active) {
  .pips i { border: 1px solid; }
  .pips .lit { background: CanvasText; }
}
.ends-group:not(:last-child) { margin-inline-end: 4px; }
.held i { width: .6em; height: .85em; border: 1px solid var(--thread); border-radius: 2px; background: var(--cloth); }

@variant buttons-below { .gauge { padding-inline: .5rem; font-size: .75rem; } }
@variant board-below { .gauge { gap: .1rem; margin: .3rem .3rem 0; padding-block: .1rem .3rem; } }
