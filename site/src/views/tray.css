.tray {
  display: grid;
  grid-template: "news news news" "aids hand main" / 11.5rem calc(8 * var(--card-width) + 7 * .5rem) 11.5rem;
  gap: 1.1rem 1.5rem;
  align-items: center;
  justify-content: center;
  padding: .7rem 1rem 1.1rem;
  outline: none;
}
.news { grid-area: news; text-align: center; }
.prompt { margin: 0; font: 1.25rem/1.3 var(--font-heading); }
/* No card is laid while this shows, so it can use the gap that's kept for their prices. */
.missed { margin: 0 0 -.5rem; color: var(--gold); font: 1rem/1.15 var(--font-heading); }
.wrong { color: var(--wrong); }
.hand { grid-area: hand; display: flex; flex-wrap: wrap; gap: .9rem .45rem; justify-content: center; }
.cover { grid-area: hand; }
#show { grid-area: all; align-self: center; min-height: 2.75rem; max-width: 100%; padding-block: 0; box-shadow: 0 2px 8px #0009; font-size: 1.05rem; white-space: normal; }
.hand .unfit { opacity: .5; }
@media (forced-colors: active) { .hand .unfit { opacity: .6; } }
.price {
  position: absolute;
  top: -.6rem;
  right: 2px;
  padding: 0 .4rem;
  border-radius: 1rem;
  background: var(--thread);
  font-size: .72rem;
  font-weight: 700;
}

.aids { grid-area: aids; display: flex; flex-wrap: wrap; gap: .5rem; }
.aids button { flex: 1; }
#hint small { display: block; }
#hint:has(small) { padding-block: 0; line-height: 1; }
#bow, .primary { flex-direction: column; gap: 0; height: auto; }
#bow { flex-basis: 100%; min-height: 3.3rem; }
.primary { grid-area: main; min-height: 4.6rem; font-size: 1.15rem; font-weight: 700; }
.primary:disabled { background: var(--line); color: var(--wool); }
small { color: inherit; font-size: .8rem; font-weight: 400; }

/* ---- Where the hand and the buttons go ---- */

@variant buttons-below {
  .tray { grid-template: "news news" "hand hand" "aids main" / minmax(0, 22rem) minmax(0, 22rem); gap: .9rem .5rem; }
  .primary { align-self: stretch; }
}
@variant short-laptop {
  .tray { grid-template-columns: minmax(0, 28rem) minmax(0, 16rem); row-gap: .7rem; padding-block: .3rem .5rem; }
  #bow { flex-basis: 6rem; }
  .primary { min-height: 0; }
}
@variant phone {
  .tray { container-type: inline-size; align-content: center; padding: .3rem .5rem .5rem; row-gap: .7rem; }
  #bow { min-height: 2.9rem; padding-block: 0; }
}
@variant large-font-phone {
  .tray { grid-template: "news" "hand" "aids" "main" / minmax(0, 1fr); }
  .primary { min-height: 3.3rem; }
}

/* ---- The prompt, and what was missed ---- */

@variant small-prompt {
  .prompt { font-size: 1.05rem; }
  .missed { font-size: .9rem; }
}
@variant phone {
  .news { display: grid; align-content: center; min-height: 2.73rem; }
  .prompt:has(+ .missed) { line-height: 1.1; }
}
/* Sideways the tray is centered, so it keeps room for what was missed, or the hand would move. */
@variant sideways-phone { .news { min-height: 3.9rem; } }

/* ---- The cards. On a phone they share the tray's width, with the two exceptions that follow. ---- */

@variant phone { .hand, .cover { --card-width: min(4.4rem, (100cqw - 1.4rem) / 8); flex-wrap: nowrap; gap: .2rem; } }
@variant small-cards { .hand, .cover { --card-width: 3rem; } }
@variant slim-phone {
  .hand, .cover { --card-width: calc((100cqw + .5rem) / 8); gap: 0; margin-inline: -.25rem; }
  /* The cards touch, so a dark edge parts them. */
  .hand button { padding-inline: 2px; border-inline: 1px solid var(--ink); }
}

/* ---- Their prices ---- */

@variant nameless-cards { .price { right: 0; padding: 0 .2rem; font-size: .6rem; white-space: nowrap; } }
@variant large-font-phone { .price { left: 0; padding: .1rem 0; border-radius: .3rem; line-height: 1; white-space: normal; } }
