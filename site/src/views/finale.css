.finale {
  position: relative;
  isolation: isolate;
  display: grid;
  flex: 1;
  grid-template-columns: minmax(0, 24rem) minmax(0, 32rem);
  gap: .5rem 4rem;
  justify-content: center;
  padding: 1rem;
}
.soloist { position: relative; min-height: 7.5rem; }
.dancing { --snip: snip; }
.picture { position: absolute; bottom: 0; width: 100%; max-height: 100%; overflow: visible; }

.verdict {
  align-self: center;
  padding: 1.1rem;
  border-top: 3px solid var(--thread);
  border-radius: 14px;
  outline: none;
  background: var(--panel);
  text-align: center;
}
h2 { font: 700 clamp(1.4rem, 3vw, 2.1rem) var(--font-heading); }
/* The longest name has to leave this on one line, or there's no room for the cards. */
.verdict h2.friend { font-size: clamp(1.2rem, 2.3vw, 1.55rem); }
.verdict p { margin: .2rem 0; color: var(--gold); font-size: 1.1rem; }
.verdict svg { width: 100%; height: clamp(4.5rem, 10vw, 7.5rem); }
@variant not-low { .with-cards .verdict svg { max-height: calc(100dvh - 29rem); } }
.row { justify-content: center; }

.prompt { margin: .8rem 1rem; font: clamp(1.05rem, 2vw, 1.25rem)/1.3 var(--font-heading); text-align: center; }
.hand { display: flex; flex-wrap: wrap; gap: .45rem; justify-content: center; padding: 0 0 1rem; }

@variant narrow {
  .finale { grid-template: auto 1fr / minmax(0, 1fr); padding: .5rem; }
  .verdict { order: -1; padding: .7rem; }
}

@variant solo-in-two-rows { .hand { --card-width: clamp(3rem, min((100vw - 2.3rem) / 5, 11dvh - 1.4rem), 4.4rem); } }
@variant solo-in-five-and-four { .hand { max-width: calc(5 * var(--card-width) + 2rem); margin-inline: auto; } }

/* A rival who has won is given no cards, so their result keeps its room. */
@variant tight-solo {
  .finale.with-cards { padding: .4rem .5rem; }
  .with-cards .verdict { padding: .5rem; }
  .with-cards h2 { font-size: 1.4rem; line-height: 1.15; }
  .with-cards .verdict p { margin: 0; }
  .with-cards .verdict svg { height: 3.25rem; }
  .prompt { margin-block: .4rem; font-size: 1.05rem; }
  .hand { padding-bottom: .4rem; }
}
@variant sideways-phone {
  .finale { grid-template: 1fr / minmax(0, 24rem) minmax(0, 32rem); padding-block: .4rem; }
  .verdict { order: 0; }
  .verdict svg { max-height: 24dvh; }
  .hand { --card-width: clamp(3rem, 12dvh, 4.4rem); }
}
