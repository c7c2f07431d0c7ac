.fox { --fur: #e5813a; --coat: #3f6b4f }
.bear { --fur: #94623f; --coat: #5d3560 }
.owl { --fur: #8d8aa8; --coat: #3d3d52 }
.hare { --fur: #dfcaa8; --coat: #7c3f55 }

.head, .seated {
  stroke: var(--ink);
  stroke-width: 2;
  stroke-linejoin: round;
  stroke-linecap: round;
}

.portrait { display: block; width: 2rem }
.fur { fill: var(--fur) }
.coat { fill: var(--coat) }
.pale { fill: #fbf0dc }
.dark { fill: var(--ink) }
.gold { fill: var(--gold) }
.line { fill: none; stroke-width: 1.6 }
.blush { fill: none; stroke: #dd9a94; stroke-width: 6 }
.chain { fill: none; stroke: var(--gold); stroke-width: 6; stroke-dasharray: 0.1 8 }

@media (prefers-reduced-motion: no-preference) {
  .blinking .eyes {
    transform-box: fill-box;
    transform-origin: center;
    animation: blink 7s infinite;
  }

  .blinking.bear .eyes { animation-duration: 9s }
  .blinking.owl .eyes { animation-duration: 11s }
  .blinking.hare .eyes { animation-duration: 5s }
}

@keyframes blink {
  0%, 97%, 100% { transform: none }
  98.5% { transform: scaleY(0.1) }
}
