.glaze-red { --glaze: #d9453a; --motif: #fff6e6 }
.glaze-blue { --glaze: #3672c8; --motif: #fff6e6 }
.glaze-yellow { --glaze: #f6c532; --motif: #5b3d08 }
.glaze-plain { --glaze: #e4dccb }

.crockery { stroke: var(--ink); stroke-width: 2; stroke-linejoin: round; stroke-linecap: round }
.body { fill: var(--glaze) }
.inside { fill: #fffdf7 }
.handle-edge { fill: none; stroke-width: 8 }
.handle { fill: none; stroke: var(--glaze); stroke-width: 4 }
.pattern { fill: none; stroke: var(--motif); stroke-width: 2.5 }
.glaze-blue .pattern { stroke-width: 6 }

.tea ellipse { fill: var(--tea); stroke: none }
.filling { fill: var(--tea) }
.steam { fill: none; stroke: #b98a5c; stroke-width: 3 }
