.interpreter { stroke: var(--ink); stroke-width: 2; stroke-linejoin: round; stroke-linecap: round }
.plumes { fill: #58b35c }
.wing { fill: #2f8a55 }
.tail { fill: #3672c8 }
.cheek { fill: #fffdf7 }
.eye { fill: var(--ink) }
.bill { fill: var(--gold) }
.scarf { fill: #d9453a }
.feet { stroke: #f29a38; stroke-width: 4 }

.paper-0 { fill: #d9453a }
.paper-1 { fill: #f6c532 }
.paper-2 { fill: #8fb8f0 }

@media (prefers-reduced-motion: no-preference) {
  .landing { animation: land 1s ease-out }
  .confetti { transform-box: fill-box; transform-origin: center; animation: fall linear 2 }
}

@keyframes land {
  from { transform: translate(-300px, -160px) rotate(30deg) }
}

@keyframes fall {
  to { transform: translate(30px, 450px) rotate(600deg) }
}
