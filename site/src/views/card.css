.move {
  position: relative;
  display: block;
  width: var(--card-width);
  padding: 3px;
  border-radius: 9px;
  background: var(--wool);
  color: var(--ink);
  box-shadow: 0 3px 8px #0007;
  text-align: center;
  transition: translate .15s, opacity .15s, background .15s;
  touch-action: manipulation;
}
@media (hover: hover) { .move:enabled:hover { translate: 0 -3px; } }
.move[aria-pressed=true]:enabled { translate: 0 -8px; background: var(--gold); }
.move:disabled { opacity: .55; }
b { position: absolute; top: 7px; left: 9px; color: var(--wool); font: 700 1.6rem/1 var(--font-sans); }
.picture { display: block; width: 100%; aspect-ratio: 5 / 6; border-radius: 6px; background: linear-gradient(#34276e, #8a4470); }
.name { display: block; font-size: .75rem; font-weight: 700; line-height: 1.5; }
