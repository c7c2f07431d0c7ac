// The picture of the dining room.
import ./crockery { PlacedDish }
import ./dishes { Dish, Guest, Table }
import ./guests { SeatedHead, Shoulders }
import ./narration { describe_table, guest_name }
import ./penguin
import ./pose { Point, Pose, cloth_y, dish_poses, guest_x, rim_height, scene_height, scene_width }

const face_y = 186.0

pub view Scene(laid: Table, pose: Pose, speaker: Guest?, children: view()) {
  <svg
    class="scene"
    viewBox="0 0 {scene_width} {scene_height}"
    role="img"
    aria-label={describe_table(laid)}
  >
    <Room/>
    <penguin.Body pose={pose}/>
    <penguin.Arms pose={pose} are_reaching={false}/>
    <Seats/>
    <Cloth/>
    // He reaches over the guests' shoulders, but behind their heads.
    <penguin.Arms pose={pose} are_reaching={true}/>
    <Heads/>
    if speaker is some(guest) { <SpeechBubble guest={guest}/> }
    for i, dish in laid.dishes key i {
      <PlacedDish dish={dish} placed={pose.dishes[i]}/>
    }
    if pose.stream is some(stream) {
      <path
        class="stream"
        d="M {stream.top.x} {stream.top.y} Q {stream.bottom.x} {stream.top.y} {stream.bottom.x} {stream.bottom.y}"
      />
    }
    for i in pose.pointed { <Marker dish={laid.dishes[i]} at={pose.dishes[i].at}/> }
    children()
  </svg>
}

// The table as the host wants it, with a halo behind each dish that has to change.
pub view Sketch(laid: Table, wanted: Table) {
  live poses = dish_poses(wanted)

  <svg
    class="sketch"
    viewBox="0 98 {scene_width} 264"
    role="img"
    aria-label="Wanted: {describe_table(wanted)}"
  >
    <rect class="wall" width={scene_width} height={scene_height}/>
    <Seats/>
    <Heads/>
    <Cloth/>
    for i, dish in wanted.dishes key i {
      if dish != laid.dishes[i] {
        <circle class="halo" cx={@poses[i].at.x} cy={cloth_y - 30.0} r="45"/>
      }
    }
    for i, dish in wanted.dishes key i { <PlacedDish dish={dish} placed={@poses[i]}/> }
  </svg>
}

view Seats() {
  for guest in Guest.all {
    <g transform="translate({guest_x(guest)} {face_y})"><Shoulders guest={guest}/></g>
  }
}

view Heads() {
  for guest in Guest.all {
    <g transform="translate({guest_x(guest)} {face_y})"><SeatedHead guest={guest}/></g>
  }
}

view SpeechBubble(guest: Guest) {
  <g class="bubble" transform="translate({guest_x(guest) - 72.0} 128)">
    <path d="M -14 -17 h 28 a 17 17 0 0 1 6 33 l 9 14 l -21 -13 h -22 a 17 17 0 0 1 0 -34 Z"/>
    <path class="dots" d="M -13 0 h 0.1 M 0 0 h 0.1 M 13 0 h 0.1"/>
  </g>
}

// A marker stays over each dish that the waiter has pointed to.
view Marker(dish: Dish, at: Point) {
  <g
    class="marker"
    data-dish="{dish.color.name} {dish.vessel.name}"
    transform="translate({at.x} {at.y - rim_height(dish.vessel) - 36.0}) scale(0.8)"
  >
    <circle cy="4" r="27"/>
    <g transform="translate(2 -3) scale(0.9)"><penguin.PointingGlove/></g>
  </g>
}

view Room() {
  <defs>
    <radialGradient id="lamplight">
      <stop offset="0" stop-color="#ffe2a0" stop-opacity="0.55"/>
      <stop offset="1" stop-color="#ffe2a0" stop-opacity="0"/>
    </radialGradient>
    <pattern id="wallpaper" width="39" height="52" patternUnits="userSpaceOnUse">
      <path class="sprig" d="M 10 6 l 4 7 l -4 7 l -4 -7 Z M 29.5 32 l 4 7 l -4 7 l -4 -7 Z"/>
    </pattern>
  </defs>
  <rect class="wall" width={scene_width} height={scene_height}/>
  <rect fill="url(#wallpaper)" width={scene_width} height="214"/>
  <rect class="wainscot" y="214" width={scene_width} height="200"/>
  <path class="rail" d="M 0 214 H {scene_width}"/>
  for x in [246, 714] { <ArchedWindow x={x}/> }
  for x in [40, 480, 920] { <circle fill="url(#lamplight)" cx={x} cy="90" r="170"/> }
  for x in [40, 920] { <Sconce x={x}/> }
}

view ArchedWindow(x: Int) {
  <g transform="translate({x} 0)">
    <path class="night" d="M -44 190 V 66 a 44 44 0 0 1 88 0 V 190 Z"/>
    <path
      class="stars"
      d="M -24 60 h 0.1 M 16 100 h 0.1 M -14 150 h 0.1 M 30 138 h 0.1 M -30 104 h 0.1"
    />
    if x > 480 {
      <path class="moon" d="M 20 42 a 13 13 0 1 0 11 21 a 14 14 0 0 1 -11 -21"/>
    }
    <path class="rail" d="M 0 22 V 190 M -44 78 H 44 M -44 130 H 44 M -50 190 H 50"/>
  </g>
}

view Sconce(x: Int) {
  <g transform="translate({x} 100)">
    <path class="rail" d="M 0 0 v 22 M -10 0 h 20 M 0 22 q -10 10 0 16 q 10 -6 0 -16"/>
    <rect class="candle" x="-4" y="-30" width="8" height="29" rx="2"/>
    <path class="moon" d="M 0 -50 q 10 14 0 18 q -10 -4 0 -18"/>
  </g>
}

view Cloth() {
  <path class="cloth" d="M 24 262 H 936 L 960 356 H 0 Z"/>
  <rect class="drape" y="356" width={scene_width} height="60"/>
  for guest in Guest.all {
    <g transform="translate({guest_x(guest)} 0)">
      <ellipse class="mat" cy={cloth_y - 7.0} rx="110" ry="23"/>
      <text class="place-name" y="391">{guest_name(guest)}</text>
    </g>
  }
  <path class="hem" d="M 0 404 H {scene_width}"/>
}
