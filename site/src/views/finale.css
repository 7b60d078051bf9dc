.finale {
  position: relative;
  isolation: isolate;
  display: grid;
  flex: 1;
  grid-template-columns: minmax(0, 24rem) minmax(0, 32rem);
  gap: .5rem 4rem;
  justify-content: center;
  padding: 1rem;
}
.soloist { position: relative; min-height: 12rem; }
.dancing { --snip: snip; }
.picture { position: absolute; bottom: 0; width: 100%; max-height: 100%; overflow: visible; }

.verdict {
  align-self: center;
  padding: 1.1rem;
  border-top: 3px solid var(--thread);
  border-radius: 14px;
  outline: none;
  background: var(--panel);
  text-align: center;
}
h2 { font: 700 clamp(1.4rem, 3vw, 2.1rem) var(--font-heading); }
.verdict p { margin: .2rem 0; color: var(--gold); font-size: 1.1rem; }
.verdict svg { width: 100%; height: clamp(4.5rem, 10vw, 7.5rem); }
.row { justify-content: center; }

.prompt { margin: .8rem 1rem; font: clamp(1.05rem, 2vw, 1.25rem)/1.3 var(--font-heading); text-align: center; }
.hand { display: flex; flex-wrap: wrap; gap: .45rem; justify-content: center; padding: 0 0 1rem; }

@media (max-width: 760px) {
  .finale { grid-template: auto 1fr / minmax(0, 1fr); padding: .5rem; }
  .verdict { order: -1; padding: .7rem; }
}
