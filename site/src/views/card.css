.move {
  position: relative;
  display: block;
  width: var(--card-width);
  padding: 3px;
  border-radius: 9px;
  background: var(--wool);
  color: var(--ink);
  box-shadow: 0 3px 8px #0007;
  text-align: center;
  transition: translate .15s, opacity .15s, background .15s;
  touch-action: manipulation;
}
@media (hover: hover) { .move:enabled:hover { translate: 0 -3px; } }
.move[aria-pressed=true]:enabled { translate: 0 -8px; background: var(--gold); }
.move:disabled { opacity: .55; }
@media (forced-colors: active) { .move:disabled { opacity: 1; } }
.picture { display: block; width: 100%; aspect-ratio: 1 / 1.1; border-radius: 6px; background: linear-gradient(#34276e, #8a4470); }
.caption { display: flex; align-items: baseline; justify-content: space-between; padding: 1px 4px 0; font-size: .72rem; font-weight: 700; }
b { font-size: 1.6rem; line-height: 1.05; }

.cloth {
  --weave: color-mix(in oklab, var(--cloth, #463066), var(--ink) 30%);
  display: grid;
  grid-template-areas: "all";
  place-items: center;
  border-radius: 9px;
  background:
    linear-gradient(#0000 8%, var(--trim, var(--line)) 0 12%, #0000 0 88%, var(--trim, var(--line)) 0 92%, #0000 0),
    repeating-linear-gradient(45deg, #0003 0 6px, #0000 0 18px),
    repeating-linear-gradient(-45deg, #0003 0 6px, #0000 0 18px),
    var(--weave);
}
.cloth .move { grid-area: all; visibility: hidden; }

@variant nameless-cards {
  .picture { aspect-ratio: 3 / 4; }
  .caption { justify-content: center; }
  .name { display: none; }
}
@variant short-pictures { .picture { aspect-ratio: 1 / 1.1; } }
