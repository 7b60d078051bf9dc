.board {
  grid-area: board;
  display: flex;
  flex-direction: column;
  border: 1px solid var(--line);
  border-radius: 14px;
  background: var(--panel);
}
header { display: flex; gap: .5rem; align-items: baseline; justify-content: space-between; padding: .5rem .9rem 0; }
h2 { font: 700 1rem var(--font-heading); }
.stake { margin: 0; color: var(--faded); font-size: .85rem; }
.stake b { color: var(--gold); font-size: 1.1rem; }
/* The stage gives the board a share of whatever the tray leaves, so it asks only for the least. */
svg { flex: 1 1 0; width: 100%; min-height: 10.25rem; }
.band { fill: #fff3dc12; }
.remark { fill: var(--thread); font: italic 26px var(--font-heading); text-anchor: middle; dominant-baseline: central; }
@media (forced-colors: active) { .remark { fill: CanvasText; } }

@variant board-below {
  .board { min-height: max(13rem, 31dvh); border: 0; border-radius: 0; background: #221534; }
  header { padding-top: .2rem; }
  h2 { font-size: .88rem; }
}
@variant small-phone { .board { min-height: auto; } }
@variant large-font-phone {
  .board { min-height: auto; }
  header { flex-wrap: wrap; row-gap: 0; }
}
