@import "stet/look";

/* What every part shares. Each view's own rules are in a sheet beside it. */
@palette { color: #f7c548 }

:root {
  color-scheme: dark;
  --font-heading: "Iowan Old Style", "Palatino Linotype", Palatino, Georgia, serif;
  --ink: #1a1029;
  --wool: #fff3dc;
  --faded: #cdbfd9;
  --gold: #f7c548;
  --wrong: #ff8878;
  --panel: #1a1029d9;
  --line: #fff3dc2e;
  --background: var(--ink);
  --foreground: var(--wool);
  --card: #251839;
  --popover: #251839;
  --primary: var(--gold);
  --primary-foreground: var(--ink);
}

.you { --cloth: #0f9f9a; --trim: #ff7a45; --thread: #55e0d2; }
.rival { --cloth: #d62b6b; --trim: #8fd14f; --thread: #ff92bb; }

/* These are registered so that the sky can fade from one hour to the next. */
@property --sky-top { syntax: "<color>"; inherits: true; initial-value: #000; }
@property --sky-low { syntax: "<color>"; inherits: true; initial-value: #000; }
@property --night { syntax: "<number>"; inherits: true; initial-value: 0; }

/* A figure's scissors ring wherever `--snip` names this. */
@keyframes snip { to { rotate: 0deg; } }

@media (prefers-reduced-motion: reduce) {
  * { animation: none !important; transition: none !important; }
}
