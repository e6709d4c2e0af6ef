/* The diamonds, and the button that skates on them. */

.gold     { --base: #f2b632; --shine: #fff0b3; --shade: #d4901a; --ink: #7d4e06; }
.pearl    { --base: #efe6da; --shine: #ffffff; --shade: #cdbfbd; --ink: #77656e; }
.sky      { --base: #74cbe0; --shine: #e0faff; --shade: #4aa3c6; --ink: #15577a; }
.crimson  { --base: #ad1631; --shine: #cb2a43; --shade: #6f0a20; --ink: #ffb3b8; }
.midnight { --base: #2a3191; --shine: #3c47b3; --shade: #171a58; --ink: #b9c2ff; }
.forest   { --base: #0f6647; --shine: #1a825a; --shade: #073d2d; --ink: #a4e8c2; }

.dye .base { stop-color: var(--base); }
.dye .shine { stop-color: var(--shine); }
.dye .shade { stop-color: var(--shade); }

.cloth { stroke: var(--lining); stroke-width: 2.5; stroke-linejoin: round; }
.gold > .cloth { fill: url(#dye-gold); }
.pearl > .cloth { fill: url(#dye-pearl); }
.sky > .cloth { fill: url(#dye-sky); }
.crimson > .cloth { fill: url(#dye-crimson); }
.midnight > .cloth { fill: url(#dye-midnight); }
.forest > .cloth { fill: url(#dye-forest); }

.emblem { fill: var(--ink); opacity: 0.4; }
.stitches { fill: none; stroke: var(--ink); stroke-width: 1.6; stroke-dasharray: 6 5; opacity: 0.6; }

.patch { rotate: -9deg; }
.patch > path:first-child {
  fill: var(--base);
  stroke: var(--lining);
  stroke-width: 6;
  stroke-linejoin: round;
  paint-order: stroke;
}
.patch .emblem { opacity: 0.9; }

.torn-seam { fill: none; stroke: var(--outline); stroke-width: 7; stroke-linejoin: round; }

/* No cloth is this color. It stands out on velvet, and its dark border does on silk. */
.aim { fill: none; stroke: #ff5ce1; stroke-width: 8; stroke-linejoin: round; stroke-linecap: round; }
.aim .under { stroke: var(--outline); stroke-width: 17; }
.aim .edge { fill: #ff5ce112; }
.aim .arrows { stroke-width: 7; }

.chalk { fill: none; stroke: #8dffc4; stroke-width: 4; stroke-linejoin: round; stroke-linecap: round; }
.chalk .under { stroke: var(--outline); stroke-width: 10; }
.chalk .edge { stroke-dasharray: 10 11; }

.swatch { display: block; background: var(--lining); border-radius: 6%; }
.swatch path { fill: var(--base); }

.button-shadow { fill: #0a030f; opacity: 0.5; }
.button-rim { fill: #ff7a45; stroke: #2a0d08; stroke-width: 3; }
.button-dish { fill: #ffa070; stroke: #b8401a; stroke-width: 2; }
.button-holes { stroke: #3d1208; stroke-width: 7; stroke-linecap: round; }
.button-thread { stroke: #fff6e6; stroke-width: 2.4; stroke-linecap: round; }
.button-glint { fill: none; stroke: #ffe9dc; stroke-width: 2.5; stroke-linecap: round; }

.phantom { opacity: 0.7; }
.phantom .button-shadow { fill: #b9f4ff; opacity: 0.45; translate: -3px -6px; r: 31px; }
.phantom .button-rim, .phantom .button-dish { fill: #e6fbff; stroke: #1c5e78; }
.phantom .button-holes { stroke: #1c5e78; }

.ghost-mark { fill: none; stroke: #b9f4ff; stroke-width: 3; stroke-linejoin: round; opacity: 0.7; }
.ghost-mark .under { display: none; }

.thread { fill: none; stroke: #fff6e6; stroke-width: 3; stroke-linecap: round; stroke-linejoin: round; }
.thread.under { stroke: #2a0d08a0; stroke-width: 6; }

/* A spark is one short dash that travels out along its ray. */
.spark { stroke: #fff; stroke-width: 4; stroke-linecap: round; stroke-dasharray: 16 200; opacity: 0; }

/* A wave of light crosses the coat when it's mended. */
.glimmer { fill: #fff; opacity: 0; }

@media (prefers-reduced-motion: no-preference) {
  .spark { animation: fly 0.3s ease-out; }
  .mended .glimmer { animation: glimmer 0.5s; }
}

@keyframes fly { from { opacity: 1; } to { opacity: 0.2; stroke-dashoffset: -65; } }
@keyframes glimmer { 40% { opacity: 0.75; } }
