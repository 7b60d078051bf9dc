.scenery {
  --shade: color-mix(in oklab, #120d2e, var(--sky-top) 25%);
  position: absolute;
  inset: 0;
  overflow: hidden;
  z-index: -1;
  background: linear-gradient(var(--sky-top), var(--sky-low) 62%);
  transition: --sky-top 2s, --sky-low 2s, --night 2s;
}
.hour-0 { --sky-top: #4d69b3; --sky-low: #ffcd85; --night: 0; }
.hour-1 { --sky-top: #4b3f94; --sky-low: #ff9160; --night: .2; }
.hour-2 { --sky-top: #2d2570; --sky-low: #c85c85; --night: .5; }
.hour-3 { --sky-top: #191a52; --sky-low: #5c4699; --night: .75; }
.hour-4 { --sky-top: #0f1440; --sky-low: #313c88; --night: .9; }
.hour-5 { --sky-top: #090b2b; --sky-low: #212c6b; --night: 1; }
.hour-6 { --sky-top: #10173f; --sky-low: #4e7b96; --night: .92; }

svg { position: absolute; bottom: 0; left: 0; width: 100%; height: var(--land-height, 100%); overflow: visible; }
.stars { fill: #fff8ea; opacity: calc(var(--night) * 1.3 - .3); }
.sun { fill: #fff0bd; filter: drop-shadow(0 0 30px #ffd27a); translate: 0 calc(var(--night) * 330px); }
.moon { fill: #f4f0dc; translate: 0 calc((1 - var(--night)) * 260px); }

.far, .snow, .near, .wall, .roof, .ground, .poncho, .skin {
  fill: color-mix(in oklab, var(--dye), var(--shade) calc(12% + var(--night) * 48%));
}
.far { --dye: #8d6fa8; }
.snow { --dye: #fff1e6; }
.near { --dye: #5b4a7d; }
.wall { --dye: #a97c78; }
.roof { --dye: #7d3a44; }
.ground { --dye: #70444d; }
.skin { --dye: #b47a4e; }
.dye-0 { --dye: #b83c50; --delay: 0s; }
.dye-1 { --dye: #c98d38; --delay: -.2s; }
.dye-2 { --dye: #357f80; --delay: -.1s; }
.dye-3 { --dye: #7a4a9c; --delay: -.3s; }
.dye-4 { --dye: #668444; --delay: -.15s; }

.terraces { fill: none; stroke: #fff1; stroke-width: 3; }
.window { fill: color-mix(in oklab, #3b2238, #ffc65c calc(var(--night) * 100%)); }
.ring { fill: #ffcf8a24; stroke: #ffcf8a40; stroke-width: 3; stroke-dasharray: 14 10; }
.dark { fill: #261730; }
.hem { fill: none; stroke: #fff5; stroke-width: 2; }
.wood { fill: #dc9c4e; }
.strings { stroke: #fff8ea; stroke-width: .8; }

.cheering .onlooker { animation: hop .3s var(--delay) 12 alternate ease-out; }
@keyframes hop { to { translate: 0 -9px; } }
