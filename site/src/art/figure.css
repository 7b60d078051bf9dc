/* The costume's colors come from the `.first` or `.second` that a figure is drawn in. */
.joint { transition: rotate .26s cubic-bezier(.3, 1.3, .5, 1), translate .24s ease-out; }
.shadow { fill: #0004; }
.cloth { fill: var(--cloth); }
.edged { stroke: var(--gold); stroke-width: 2; stroke-linejoin: round; }
.accent { fill: var(--trim); }
.dark { fill: #2a1638; }
.white { fill: #fff8ea; }
.gold { fill: var(--gold); }
.skin { fill: #c0824f; }
.face, .stitch, .stripe, .fringe, .ribbon { fill: none; }
.face { stroke: #3a1c14; stroke-width: 2; stroke-linecap: round; }
.stitch { stroke: #fff8ea; stroke-width: 2; }
.stripe { stroke: var(--trim); stroke-width: 4; }
.fringe { stroke: var(--gold); stroke-width: 8; stroke-dasharray: 2.2 1.2; }
.ribbon { stroke: var(--trim); stroke-width: 4; }
.ribbon.inner { stroke: var(--gold); stroke-width: 3; }

.blade {
  fill: #eef4fa;
  stroke: #9fb0c4;
  rotate: 13deg;
  animation: var(--snip, none) .11s infinite alternate;
}
.blade.crossed { rotate: -13deg; }
.flutter { rotate: 20deg; animation: var(--snip, none) .22s infinite alternate; }
