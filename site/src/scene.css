.scene, .sketch { display: block; width: 100% }
.sketch { border-radius: 6px }
.halo { fill: #ffe9a0; stroke: #d99a1c; stroke-width: 4 }

.wall { fill: #3a6f6c }
.sprig { fill: #457c77 }
.wainscot { fill: #2a5352 }
.rail { fill: none; stroke: #c9a55a; stroke-width: 3; stroke-linecap: round }
.night { fill: #22345c; stroke: #c9a55a; stroke-width: 4 }
.stars { stroke: #f4ecd0; stroke-width: 3; stroke-linecap: round }
.moon { fill: #ffe2a0 }
.candle { fill: #fbf0dc }

.cloth { fill: #fbf4e4 }
.drape { fill: #e9dcc0 }

.mat {
  fill: #efe3c8;
  stroke: #d3bd8b;
  stroke-width: 2;
  stroke-dasharray: 2 6;
  stroke-linecap: round;
}

.hem { stroke: #c9a55a; stroke-width: 3; stroke-dasharray: 14 6 }
.place-name { fill: #6b5630; font: italic 24px var(--font-heading); text-anchor: middle }

.stream { fill: none; stroke: var(--tea); stroke-width: 6; stroke-linecap: round }
.marker circle { fill: var(--gold); stroke: var(--ink); stroke-width: 2 }

.bubble {
  fill: #fffdf7;
  stroke: var(--ink);
  stroke-width: 2;
  stroke-linejoin: round;
  stroke-linecap: round;
}

.dots { stroke-width: 6 }
