// What joins the picture when the evening is over.
import ./pose { scene_width }

// The interpreter is a parrot, who has perched on the windowsill in a scarf.
pub view Interpreter() {
  <g class="interpreter" transform="translate(246 188)">
    <g class="landing">
      <path class="tail" d="M -18 -22 L -30 40 L -12 34 L 2 -10 Z"/>
      <path
        class="plumes"
        d="M 0 -112 C 30 -112 30 -76 26 -52 C 24 -20 12 -6 -4 -6 C -34 -10 -32 -52 -24 -78 C -24 -100 -16 -112 0 -112 Z"
      />
      <path class="wing" d="M -18 -62 C 6 -62 6 -26 -26 -4 C -34 -24 -32 -52 -18 -62 Z"/>
      <circle class="cheek" cx="8" cy="-93" r="10"/>
      <circle class="eye" cx="9" cy="-94" r="2"/>
      <path class="bill" d="M 19 -101 C 40 -104 44 -84 35 -73 C 33 -82 26 -82 19 -84 Z"/>
      <path
        class="scarf"
        d="M -26 -78 Q 0 -68 27 -75 V -64 L 20 -62 L 24 -34 H 11 L 9 -60 Q -10 -59 -28 -67 Z"
      />
      <path class="feet" d="M -6 -6 v 7 M 6 -8 v 9"/>
    </g>
  </g>
}

const confetti_count = 40

// Multiplying by primes scatters the pieces well enough.
pub view Confetti() {
  for i in 0..confetti_count {
    <g transform="translate({F64(i) * scene_width / F64(confetti_count)} -20)">
      <rect
        class="confetti paper-{i % 3}"
        width="9"
        height="14"
        style.animation-delay="{i * 577 % 2000}ms"
        style.animation-duration="{2200 + i * 389 % 1500}ms"
      />
    </g>
  }
}
