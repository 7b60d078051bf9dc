text { text-anchor: middle; dominant-baseline: central; font-weight: 700; }
.step, .node, .label { animation: appear .2s; }

/* The drawing is scaled to fit its place. Within it, words follow the browser's font size, as far as
   there's room. That's `medium`, since a rem also grows with the window. */
.step, .node, .label { font-size: medium; }
.jump, .label text { font-size: clamp(15px, .9375em, 22.5px); font-weight: 400; }

.step path { stroke: var(--thread); stroke-width: 4; }
.jump { fill: var(--faded); }
.slip path { stroke: #ff4d3d; stroke-dasharray: 3 3; }
.slip .jump { fill: var(--wrong); }

.node rect { fill: var(--thread); transition: scale .15s; }
.node text { fill: var(--ink); font-size: clamp(22px, 1.375em, 30px); }
.on-beat rect { fill: var(--gold); scale: 1.25; }
.blank { opacity: .7; }
.blank rect { fill: none; stroke: var(--thread); stroke-width: 1.5; stroke-dasharray: 4 3; }
.blank text { fill: var(--thread); font-size: 20px; }

.label { color: var(--wool); }
.added { color: var(--gold); }
.label path { fill: none; stroke: currentColor; stroke-width: 2.2; stroke-linecap: round; stroke-linejoin: round; }
.label text { fill: currentColor; }

/* A contrast theme changes what's behind a drawing, but not its ink. The cards bring their own. */
@media (forced-colors: active) {
  .step, .blank, .label { --thread: CanvasText; --faded: CanvasText; --wrong: CanvasText; color: CanvasText; }
  .slip path, .node rect { stroke: CanvasText; }
}

@keyframes appear { from { opacity: 0; } }
