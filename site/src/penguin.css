.penguin { stroke: var(--ink); stroke-width: 2; stroke-linejoin: round; stroke-linecap: round }
.black { fill: #1d2230 }
.white { fill: #fffdf7 }
.line { fill: none; stroke-width: 2.4 }
.studs { stroke-width: 7 }
.beak { fill: #f29a38 }
.tie { fill: #a82f3a }
.sleeve { fill: none; stroke: #1d2230; stroke-width: 17 }
.query { fill: var(--gold); stroke: none; font: italic 700 58px var(--font-heading) }

.face { transform-origin: 0 110px }
.puzzled .face { transform: rotate(-11deg) }

@media (prefers-reduced-motion: no-preference) {
  .face { transition: transform 0.3s }
  .sorry .face { animation: shake-head 0.35s 2 }
}

@keyframes shake-head {
  25% { transform: rotate(-8deg) }
  75% { transform: rotate(8deg) }
}
