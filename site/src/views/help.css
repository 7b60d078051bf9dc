.help { width: min(56rem, 100vw - 1.5rem); max-width: none; }
h2 { margin-bottom: .7rem; outline: none; font: 700 1.7rem var(--font-heading); }
.halves { display: grid; grid-template-columns: 1.35fr 1fr; gap: 1.5rem; }
ol { display: grid; gap: .5rem; align-content: start; margin: 0; padding-inline-start: 1.3rem; }
b { color: var(--gold); }
.friends { margin: .8rem 0 0; }
figure { margin: 0 0 .8rem; padding: .6rem; border-radius: 12px; background: var(--ink); }
svg { width: 100%; }
figcaption, small { color: var(--faded); }
figcaption { font-size: .85rem; text-align: center; }
.keys { font-size: .85rem; }
footer { display: flex; flex-wrap: nowrap; gap: 1.5rem; align-items: center; }
footer button { flex: none; }

@variant narrow { .halves { grid-template-columns: 1fr; } }
