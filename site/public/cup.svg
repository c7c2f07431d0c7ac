<svg xmlns="http://www.w3.org/2000/svg" viewBox="-36 -55 60 60" stroke="#2a2119" stroke-width="2">
  <path d="M -19 -33 C -36 -37 -35 -13 -15 -15" fill="none" stroke="#d9453a" stroke-width="6"/>
  <path d="M -20 -42 C -20 -18 -17 -9 -9 -5 L -13 0 H 13 L 9 -5 C 17 -9 20 -18 20 -42 Z" fill="#d9453a"/>
  <ellipse cy="-42" rx="20" ry="8" fill="#7a3f16"/>
</svg>
