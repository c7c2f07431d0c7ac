// Where everything stands in the picture at one instant.
import ./dishes { Guest, Table, Vessel }

pub const scene_width = 960.0
pub const scene_height = 410.0

// Dishes stand on this line.
pub const cloth_y = 332.0

const dish_spacing = 72.0
const guest_spacing = 234.0

pub data Point { x: F64, y: F64 }

pub fn Point.moved(self, dx: F64, dy: F64) -> Point { Point { x: @x + dx, y: @y + dy } }

pub fn Point.is_far_from(self, other: Point) -> Bool {
  (@x - other.x).abs() + (@y - other.y).abs() > 1.0
}

// `tilt` is in degrees, and `tea` goes from 0 for empty to 1 for full. `facing` is -1 for a dish
// that's been turned round to pour to the left.
pub data DishPose { at: Point, tea: F64, tilt: F64 = 0.0, facing: F64 = 1.0 }

pub type Mood = attentive | pointing | sorry | puzzled

// Tea on its way from one dish to another.
pub data Stream { top: Point, bottom: Point }

pub data Pose {
  dishes: List<DishPose>,
  waiter_x: F64,
  left_hand: Point,
  right_hand: Point,
  mood: Mood = :attentive,
  // The dishes that he has pointed to so far.
  pointed: List<Size> = [],
  stream: Stream? = none,
}

pub table rim_height(vessel: Vessel) -> F64 {
  :cup  => 42.0
  :bowl => 32.0
  :jug  => 70.0
}

pub fn guest_x(guest: Guest) -> F64 { scene_width / 2.0 + (F64(Int(guest)) - 1.5) * guest_spacing }

// A guest's dishes are centered in front of them in a fixed order, so equal tables look the same.
pub fn dish_poses(laid: Table) -> List<DishPose> {
  order = laid.in_order()
  List.filled_by(laid.dishes.size, i => {
    dish = laid.dishes[i]
    row = order.filter(other => laid.dishes[other].guest == dish.guest)
    rank = row.find(i) else panic("a dish is missing from its row")
    x = guest_x(dish.guest) + (F64(rank) - F64(row.size - 1) / 2.0) * dish_spacing
    DishPose { at: Point { x, y: cloth_y }, tea: if dish.is_full { 1.0 } else { 0.0 } }
  })
}

pub fn left_hand_at_rest(waiter_x: F64) -> Point { Point { x: waiter_x - 30.0, y: 205.0 } }
pub fn right_hand_at_rest(waiter_x: F64) -> Point { Point { x: waiter_x + 30.0, y: 205.0 } }

pub fn at_rest(laid: Table) -> Pose {
  middle = scene_width / 2.0
  Pose {
    dishes: dish_poses(laid),
    waiter_x: middle,
    left_hand: left_hand_at_rest(middle),
    right_hand: right_hand_at_rest(middle),
  }
}

fn mix(a: F64, b: F64, share: F64) -> F64 { a + (b - a) * share }

fn Point.toward(self, other: Point, share: F64) -> Point {
  Point { x: mix(@x, other.x, share), y: mix(@y, other.y, share) }
}

fn DishPose.toward(self, other: DishPose, share: F64) -> DishPose {
  DishPose {
    at: @at.toward(other.at, share),
    tea: mix(@tea, other.tea, share),
    tilt: mix(@tilt, other.tilt, share),
    facing: mix(@facing, other.facing, share),
  }
}

// What can't change by degrees, such as a mood, changes at the start.
pub fn Pose.toward(self, next: Pose, share: F64) -> Pose {
  Pose {
    ..next,
    dishes: List.filled_by(@dishes.size, i => @dishes[i].toward(next.dishes[i], share)),
    waiter_x: mix(@waiter_x, next.waiter_x, share),
    left_hand: @left_hand.toward(next.left_hand, share),
    right_hand: @right_hand.toward(next.right_hand, share),
  }
}
