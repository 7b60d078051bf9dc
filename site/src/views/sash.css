.sash {
  grid-area: 2 / 1 / auto / -1;
  display: flex;
  gap: 2px;
  margin: 0;
  padding: 4px 0;
  background: repeating-linear-gradient(90deg, var(--gold) 0 6px, #b83c50 6px 12px, var(--ink) 12px 14px, #0f9f9a 14px 20px, var(--ink) 20px 22px);
  list-style: none;
}
li {
  display: flex;
  flex: 1 1 0;
  align-items: center;
  justify-content: center;
  min-width: 0;
  height: 1.75rem;
  margin: 0;
  background: #2a1b40;
  color: var(--faded);
  font-size: .82rem;
  white-space: nowrap;
}
.now { background: #463066; color: var(--gold); font-weight: 700; }
.woven {
  background: repeating-linear-gradient(90deg, #0002 0 1px, #0000 1px 4px), color-mix(in oklab, var(--cloth), #000 20%);
  color: #fff;
  font-weight: 700;
}
svg { height: 1.5rem; min-width: 0; }
.won { white-space: pre; }

/* A friend's name can be long, so the shape gives way to it, and it gives way to the applause. */
.friend svg { flex-shrink: 1000; }
.friend .name { margin-inline-start: 2px; overflow: hidden; text-overflow: ellipsis; }
.friend .won { margin-inline-end: 2px; }
polyline { fill: none; stroke: var(--gold); stroke-width: 3; stroke-linecap: round; stroke-linejoin: round; }
@media (forced-colors: active) {
  li { outline: 1px solid; }
  polyline { stroke: CanvasText; }
}

@variant phone {
  /* A panel is as wide as its words, and those that don't fit begin a second row. */
  .sash { flex-wrap: wrap; }
  li { min-width: auto; height: 1.25rem; font-size: .66rem; }
  .friend { min-width: 3rem; }
  svg { display: none; }
}
@variant large-font-phone { li { flex-basis: 24%; } }
