// Drawings of the guests. Each is centered on its face.
import ./dishes { Guest }

view Head(guest: Guest) {
  <g class="head {guest.name}">
    match guest {
      :fox => <FoxHead/>
      :bear => <BearHead/>
      :owl => <OwlHead/>
      :hare => <HareHead/>
    }
  </g>
}

pub view Portrait(guest: Guest, label: Str? = none) {
  <svg
    class="portrait"
    viewBox={if guest == :hare { "-60 -82 120 120" } else { "-50 -58 100 100" }}
    role="img"
    aria-label={label}
    aria-hidden={label is none}
  >
    <Head guest={guest}/>
  </svg>
}

// A seated guest is drawn in two parts, so that the waiter's arm can go between them.
pub view SeatedHead(guest: Guest) {
  <g class="blinking {guest.name}"><Head guest={guest}/></g>
}

pub view Shoulders(guest: Guest) {
  <g class="seated {guest.name}">
    <path class="coat" d="M -56 90 C -56 44 -36 30 0 28 C 36 30 56 44 56 90 Z"/>
    <path class="pale" d="M -17 30 L 0 68 L 17 30 Z"/>
    // The Bear is the host, and wears the chain of office.
    if guest == :bear { <path class="chain" d="M -34 40 Q 0 84 34 40"/> }
  </g>
}

view Eyes(apart: F64, y: F64) {
  <g class="eyes">
    <circle class="dark" cx={-apart} cy={y} r="3"/>
    <circle class="dark" cx={apart} cy={y} r="3"/>
  </g>
}

view FoxHead() {
  <path
    class="fur"
    d="M -36 -6 L -36 -52 L -10 -30 H 10 L 36 -52 L 36 -6 L 46 10 Q 24 24 0 38 Q -24 24 -46 10 Z"
  />
  <path class="dark" d="M -31 -41 L -19 -30 L -31 -22 Z M 31 -41 L 19 -30 L 31 -22 Z"/>
  <path class="pale" d="M -46 10 Q -14 0 0 30 Q 14 0 46 10 Q 24 24 0 38 Q -24 24 -46 10 Z"/>
  <circle class="dark" cy="32" r="4.5"/>
  <Eyes apart={15.0} y={-2.0}/>
}

view BearHead() {
  <circle class="fur" cx="-30" cy="-29" r="14"/>
  <circle class="fur" cx="30" cy="-29" r="14"/>
  <ellipse class="fur" rx="42" ry="37"/>
  <ellipse class="pale" cy="15" rx="19" ry="15"/>
  <ellipse class="dark" cy="8" rx="6.5" ry="4"/>
  <path class="line" d="M 0 12 v 6 M -8 20 q 4 4 8 -2 q 4 6 8 2"/>
  <path class="gold" d="M -14 -35 l -3 -18 l 10 8 l 7 -12 l 7 12 l 10 -8 l -3 18 Z"/>
  <Eyes apart={17.0} y={-8.0}/>
}

view OwlHead() {
  <path
    class="fur"
    d="M -38 -46 Q -24 -32 0 -33 Q 24 -32 38 -46 Q 44 -20 41 4 Q 36 36 0 36 Q -36 36 -41 4 Q -44 -20 -38 -46 Z"
  />
  <circle class="pale" cx="-17" cy="-3" r="17"/>
  <circle class="pale" cx="17" cy="-3" r="17"/>
  <circle class="gold" cx="-17" cy="-3" r="8"/>
  <circle class="gold" cx="17" cy="-3" r="8"/>
  <path class="gold" d="M -6 11 L 0 6 L 6 11 L 0 25 Z"/>
  <Eyes apart={17.0} y={-3.0}/>
}

view HareHead() {
  <path class="fur" d="M -22 -20 C -42 -56 -30 -80 -22 -80 C -10 -78 -2 -52 -6 -24 Z"/>
  <path class="fur" d="M 22 -20 C 46 -52 38 -78 30 -78 C 16 -78 4 -52 6 -24 Z"/>
  <path class="blush" d="M -16 -34 Q -24 -54 -21 -66 M 17 -34 Q 28 -52 28 -64"/>
  <path
    class="fur"
    d="M 0 -31 C 26 -31 35 -4 35 12 C 35 30 16 36 0 36 C -16 36 -35 30 -35 12 C -35 -4 -26 -31 0 -31 Z"
  />
  <path class="pale" d="M -4 21 v 8 h 8 v -8 Z"/>
  <path class="dark" d="M -4 10 h 8 l -4 5 Z"/>
  <path
    class="line"
    d="M -10 19 q 6 6 10 -3 q 4 9 10 3 M -22 14 l -22 -3 M -22 19 l -21 5 M 22 14 l 22 -3 M 22 19 l 21 5"
  />
  <Eyes apart={14.0} y={-2.0}/>
}
