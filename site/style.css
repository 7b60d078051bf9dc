@import "stet/look";
@import "tailwindcss/theme";
@import "./layouts.css";

/* What every part shares. Each view's own rules are in a sheet beside it, and layouts.css names the
   layouts that they all ask for. Stet's Tailwind is here only to expand those names, so the page
   takes none of its values, classes or resets. */
@theme { --*: initial; }

@palette { color: #f7c548 }

:root {
  color-scheme: dark;
  /* The whole game grows to fill a large window. */
  font-size: max(100%, min(1.2vw, 2vh));
  --font-size: .94rem;
  --font-heading: "Iowan Old Style", "Palatino Linotype", Palatino, Georgia, serif;
  --ink: #1a1029;
  --wool: #fff3dc;
  --faded: #cdbfd9;
  --gold: #f7c548;
  --wrong: #ff8878;
  --panel: #1a1029eb;
  --line: #fff3dc2e;
  --card-width: clamp(4.4rem, min(6.6vw, 11vh), 6.5rem);
  --background: var(--ink);
  --foreground: var(--wool);
  --primary: var(--gold);
  --primary-foreground: var(--ink);
}

/* A window of a small phone's size has buttons for a finger, whatever pointer it reports. */
@variant small-phone { main { --control-height: 2.75rem; } }

/* The costumes. The first dancer's depends on who the evening is with. */
.second { --cloth: #0f9f9a; --trim: #ff7a45; --thread: #55e0d2; }
.first { --cloth: var(--first-cloth, #d62b6b); --trim: var(--first-trim, #8fd14f); --thread: var(--first-thread, #ff92bb); }
.as-fox { --first-cloth: #d9541e; --first-trim: #5aa9ff; --first-thread: #ffb070; }
.as-condor { --first-cloth: #7445d1; --first-trim: #ff5468; --first-thread: #c9adff; }
.as-friends { --first-cloth: #b5309f; --first-trim: #ffd04a; --first-thread: #f7a1e8; }

/* Stet's warnings are outside the page, and have dark words on a light ground. */
:where(.page) button:not(.primary, .ghost, .plain) { background: #3a2856; }
:where(.page) button:not(.primary, .ghost, .plain):enabled:hover { background: #4c366f; }
h1, h2 { margin: 0; }
dialog { background: #251839; }
dialog h2 { overflow-wrap: anywhere; }

/* These are registered so that the sky can fade from one hour to the next. */
@property --sky-top { syntax: "<color>"; inherits: true; initial-value: #000; }
@property --sky-low { syntax: "<color>"; inherits: true; initial-value: #000; }
@property --night { syntax: "<number>"; inherits: true; initial-value: 0; }

/* A figure's scissors ring wherever `--snip` names this. */
@keyframes snip { to { rotate: 0deg; } }

@media (prefers-reduced-motion: reduce) {
  * { animation: none !important; transition: none !important; }
}
