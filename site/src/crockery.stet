// Drawings of the dishes. Each stands on the origin, with any handle on its left.
import ./dishes { Color, Dish, Fullness, Vessel }
import ./pose { DishPose, rim_height }

table rim_radius(vessel: Vessel) -> F64 {
  :cup  => 20.0
  :bowl => 33.0
  :jug  => 16.0
}

table outline(vessel: Vessel) -> Str {
  :cup  => "M -20 -42 C -20 -18 -17 -9 -9 -5 L -13 0 H 13 L 9 -5 C 17 -9 20 -18 20 -42 Z"
  :bowl => "M -33 -32 C -32 -14 -22 -6 -12 -4 V 0 H 12 V -4 C 22 -6 32 -14 33 -32 Z"
  :jug  => "M -16 -70 C -8 -52 -23 -44 -23 -24 Q -23 -6 -14 0 H 14 Q 23 -6 23 -24 C 23 -44 10 -50 14 -60 L 26 -73 Z"
}

table handle(vessel: Vessel) -> Str {
  :cup  => "M -19 -33 C -36 -37 -35 -13 -15 -15"
  :bowl => ""
  :jug  => "M -14 -60 C -38 -64 -37 -32 -22 -28"
}

// Each color has its own pattern too, so that nobody has to tell dishes apart by hue.
table pattern(color: Color) -> Str {
  :red    => "M -12 -3 H 12 M -10 3 H 10"
  :blue   => "M -10 0 h 0.1 M 0 0 h 0.1 M 10 0 h 0.1"
  :yellow => "M -13 3 l 5 -7 l 5 7 l 5 -7 l 5 7 l 5 -7"
}

pub view Crockery(vessel: Vessel, color: Color? = none, tea: F64 = 0.0) {
  live rim = -rim_height(vessel)
  live radius = rim_radius(vessel)

  <g class="crockery {vessel.name} glaze-{color?.name else "plain"}">
    <path class="handle-edge" d={handle(vessel)}/>
    <path class="handle" d={handle(vessel)}/>
    <path class="body" d={outline(vessel)}/>
    <ellipse class="inside" cy={@rim} rx={@radius} ry="8"/>
    if color is some(glaze) {
      <path class="pattern" d={pattern(glaze)} transform="translate(0 {@rim * 0.42})"/>
    }
    if tea > 0.0 {
      <g class="tea" opacity={tea} transform="translate(0 {@rim})">
        <ellipse rx={@radius - 2.5} ry="6"/>
        <path class="steam" d="M -7 -8 q -6 -6 0 -12 t 0 -12 M 7 -8 q -6 -6 0 -12 t 0 -12"/>
      </g>
    }
  </g>
}

pub view Swatch(color: Color) {
  <svg class="crockery glaze-{color.name}" viewBox="-21 -21 42 42">
    <circle class="body" r="19"/>
    <path class="pattern" d={pattern(color)}/>
  </svg>
}

// A glass shows how full it is, and can't be taken for one of the vessels.
pub view Gauge(fullness: Fullness) {
  <svg class="crockery" viewBox="-21 -21 42 42">
    <path class="inside" d="M -14 -18 H 14 L 10 18 H -10 Z"/>
    if fullness == :full {
      <path class="filling" d="M -13.3 -12 H 13.3 L 10 18 H -10 Z"/>
    }
  </svg>
}

pub view PlacedDish(dish: Dish, placed: DishPose) {
  <g
    class="dish"
    data-dish="{dish.color.name} {dish.vessel.name}"
    transform="translate({placed.at.x} {placed.at.y}) scale({placed.facing} 1) rotate({placed.tilt})"
  >
    <Crockery vessel={dish.vessel} color={dish.color} tea={placed.tea}/>
  </g>
}
