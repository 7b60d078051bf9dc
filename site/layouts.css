/* Every layout of the page, and every window size at which it changes. A sheet asks for a layout by
   name, as in `@variant phone { … }`, and the build writes out its media queries. Within a
   definition, queries side by side mean "or", and one inside another means "and".

   Sizes are in rem, so a larger font gets the layout of a smaller window. The pixels in these
   comments are for the standard font of 16. A height with no other reason given is about where the
   roomier layout stops fitting. After changing one, run `stet test --scripts`, which tries both
   sides of every size here. With none of these, the window is a laptop's or larger. */

/* ---- The sizes that several layouts share ---- */

/* Up to 1060 pixels wide, where eight cards and the buttons on each side of them no longer fit a row. */
@custom-variant up-to-tablet (@media (max-width: 66.25rem));

/* Up to 760 wide, just under an upright tablet. The first screen, the rules and the solo have one column. */
@custom-variant narrow (@media (max-width: 47.5rem));

/* Up to 720 high. The board needs the room more than the musicians do. */
@custom-variant short (@media (max-height: 45rem));

/* Up to 520 high, which takes in any phone on its side. */
@custom-variant low (@media (max-height: 32.5rem));

/* ---- Kinds of window ---- */

/* From 761 to 1060 wide, and from 521 to 630 high. The tray's buttons take one row. */
@custom-variant short-laptop {
  @variant up-to-tablet { @variant not-narrow { @variant not-low { @media (max-height: 39.375rem) { @slot; } } } }
}

/* A phone, either way up. The hand fills the tray's width, and the sash has only words. */
@custom-variant phone {
  @variant narrow { @slot; }
  @variant low { @slot; }
}

/* A phone on its side, if it has 25rem for the tray and 20 for the stage. They go side by side. */
@custom-variant sideways-phone { @variant low { @media (min-width: 45rem) { @slot; } } }

/* A phone up to 660 high, or 430 on its side. The board takes the place of the dancers, who would be
   too small to make out. */
@custom-variant small-phone {
  @variant narrow { @media (max-height: 41.25rem) { @slot; } }
  @media (max-height: 26.875rem) { @slot; }
}

/* Under 390 wide, where eight cards are each 44 pixels wide only if they touch. */
@custom-variant slim-phone (@media (max-width: 24.3125rem));

/* Under 360 wide, which no promised window is until its font is larger. Everything is stacked, and
   the page scrolls. */
@custom-variant large-font-phone (@media (width < 22.5rem));

/* ---- What changes in a turn, in more than one kind of window ---- */

/* The board is below the dancers, and not between them. */
@custom-variant board-below {
  @variant phone { @slot; }
  @media (orientation: portrait) { @slot; }
}

/* The buttons are below the hand, and not beside it. The gauges are smaller too. */
@custom-variant buttons-below {
  @variant up-to-tablet { @slot; }
  @variant low { @slot; }
}

/* The news of a bow can take three lines, which mustn't crowd out the board. */
@custom-variant small-prompt {
  @variant phone { @slot; }
  @variant up-to-tablet { @variant short { @slot; } }
}

/* A card is too narrow for its move's name, so it has a taller picture and a smaller price. */
@custom-variant nameless-cards {
  @variant phone { @slot; }
  @variant short-laptop { @slot; }
}

/* Up to 695 high, there's no room for that taller picture. */
@custom-variant short-pictures (@media (max-height: 43.4375rem));

/* Cards stay small, to leave room for the stage. Besides a short laptop, that's an upright phone
   that's over 430 wide, where they would grow, and no more than 730 high. */
@custom-variant small-cards {
  @variant short-laptop { @slot; }
  @variant narrow { @variant not-low { @media (width > 26.875rem) and (max-height: 45.625rem) { @slot; } } }
}

/* ---- The closing solo, which has nine cards ---- */

/* Up to 700 wide, the nine don't fit one row. */
@custom-variant solo-in-two-rows (@media (max-width: 43.75rem));

/* Up to 500 wide, those rows are held to five cards and four. */
@custom-variant solo-in-five-and-four (@media (max-width: 31.25rem));

/* The result closes up to make room for the cards: for two rows up to 760 high, or for one in a low window. */
@custom-variant tight-solo {
  @variant solo-in-two-rows { @media (max-height: 47.5rem) { @slot; } }
  @variant low { @slot; }
}
