// Turns the waiter's response into a series of poses, so that he can act it out.
import ./dishes { Deed, Guest, Table }
import ./pose {
  DishPose, Mood, Point, Pose, Stream, at_rest, cloth_y, dish_poses, guest_x, left_hand_at_rest,
  right_hand_at_rest, rim_height, scene_width,
}
import ./waiter { Exchange }

// A dish is carried this far above the cloth, which clears the others.
const lift = 76.0

type Hand = left | right

data Step { pose: Pose, seconds: F64 }

pub type Script { start: Pose, steps: List<Step> }

pub fn Script.seconds(self) -> F64 { @steps.sum(step => step.seconds) }

pub fn Script.last_pose(self) -> Pose { @steps.last()?.pose else @start }

pub fn Script.pose_at(self, seconds: F64) -> Pose {
  var left = seconds
  for i, step in @steps {
    if left < step.seconds {
      from = if i == 0 { @start } else { @steps[i - 1].pose }
      return from.toward(step.pose, eased(left / step.seconds))
    }

    left -= step.seconds
  }

  @last_pose()
}

fn eased(share: F64) -> F64 { share * share * (3.0 - 2.0 * share) }

pub fn script_for(exchange: Exchange) -> Script {
  start = at_rest(exchange.before)
  var director = Director {
    laid: exchange.before,
    ends: end_poses(exchange.after, start),
    pose: start,
  }

  director.play(0.5)
  match exchange.response {
    :does(deed) => director.attempt(deed, true)
    :balks(deed, _) => director.attempt(deed, false)
    :points(dishes) => director.point_to(dishes)
    :finds_nothing(_) => director.search()
    :is_puzzled(_) => director.shrug(:puzzled)
  }

  Script { start, steps: director.steps }
}

// Twins that end up just the same keep their order, and don't slide past each other.
fn end_poses(after: Table, start: Pose) -> List<DishPose> {
  var ends = dish_poses(after)
  for i, dish in after.dishes {
    twin = after.dishes[..i].find(dish) else continue
    if start.dishes[i].at.x < start.dishes[twin].at.x { ends.swap(i, twin) }
  }

  ends
}

// A director arranges `pose`, and then calls `play` to say how long the waiter takes to get there.
// `ends` is where each dish belongs once he has finished.
type Director { laid: Table, ends: List<DishPose>, pose: Pose, steps: List<Step> = [] }

fn Director.play(edit self, seconds: F64) { @steps.push(Step { pose: @pose, seconds }) }

// Plays a step that takes longer the further he has to walk.
fn Director.walk(edit self) {
  from = @steps.last()?.pose.waiter_x else @pose.waiter_x
  @play(0.35 + (@pose.waiter_x - from).abs() / 1100.0)
}

fn Director.stand_at(edit self, x: F64) {
  @pose.waiter_x = x.clamp(62.0, 898.0)
  @pose.left_hand = left_hand_at_rest(@pose.waiter_x)
  @pose.right_hand = right_hand_at_rest(@pose.waiter_x)
}

fn Director.hold(edit self, hand: Hand, dish: Size, at: Point) {
  @pose.dishes[dish].at = at
  match hand {
    :left => @pose.left_hand = at.moved(25.0, -12.0)
    :right => @pose.right_hand = at.moved(-25.0, -12.0)
  }
}

// Stands so that the dish is to one side of him, and holds it there.
fn Director.carry(edit self, hand: Hand, dish: Size, at: Point) {
  @stand_at(if hand == :left { at.x + 75.0 } else { at.x - 75.0 })
  @hold(hand, dish, at)
}

fn raised(at: Point) -> Point { Point { x: at.x, y: cloth_y - lift } }

// Which way the middle of the table is: 1 for right, and -1 for left.
fn inward(at: Point) -> F64 {
  if at.x < scene_width / 2.0 { 1.0 } else { -1.0 }
}

fn Director.pick_up(edit self, hand: Hand, dish: Size) {
  at = copy @pose.dishes[dish].at
  @carry(hand, dish, at)
  @walk()
  @carry(hand, dish, raised(at))
  @play(0.25)
}

fn Director.put_down(edit self, hand: Hand, dish: Size) {
  at = copy @ends[dish].at
  @pose.dishes = @ends
  @carry(hand, dish, raised(at))
  @walk()
  @carry(hand, dish, at)
  @play(0.25)
}

fn Director.go_back(edit self) {
  @stand_at(at_rest(@laid).waiter_x)
  @walk()
}

fn Director.shake_head(edit self) {
  @pose.mood = :sorry
  @play(0.9)
}

fn Director.give_up(edit self, hand: Hand, dish: Size) {
  @shake_head()
  @put_down(hand, dish)
}

// If he can't do the deed, he still goes far enough to show what he understood.
fn Director.attempt(edit self, deed: Deed, is_done: Bool) {
  match deed {
    :bring(dish, guest) => @bring(dish, guest, is_done)
    :swap(first, second) => @swap(first, second, is_done)
    :pour(from, into) => @pour(from, into, is_done)
  }

  @go_back()
}

fn Director.bring(edit self, dish: Size, guest: Guest, is_done: Bool) {
  @pick_up(:left, dish)
  if is_done { return @put_down(:left, dish) }

  @carry(:left, dish, raised(Point { x: guest_x(guest), y: cloth_y }))
  @walk()
  @give_up(:left, dish)
}

// He comes at the second dish from the middle of the table, so that nothing leaves the picture.
fn Director.swap(edit self, first: Size, second: Size, is_done: Bool) {
  at = copy @pose.dishes[second].at
  (inner, outer) = if inward(at) > 0.0 { (Hand.right, Hand.left) } else { (Hand.left, Hand.right) }
  @pick_up(inner, first)
  if first == second { return @give_up(inner, first) }

  @carry(outer, second, at)
  @hold(inner, first, raised(at.moved(150.0 * inward(at), 0.0)))
  @walk()
  @hold(outer, second, raised(at))
  @play(0.25)
  if not is_done { @shake_head() }

  place = copy @ends[first].at
  @pose.dishes = @ends
  @hold(inner, first, place)
  @hold(outer, second, raised(at))
  @play(0.4)
  @put_down(outer, second)
}

fn Director.pour(edit self, from: Size, into: Size, is_done: Bool) {
  rim = @pose.dishes[into].at.moved(0.0, -rim_height(@laid.dishes[into].vessel))
  side = inward(rim)
  hand = if side > 0.0 { Hand.left } else { Hand.right }
  @pick_up(hand, from)
  if from == into { return @give_up(hand, from) }

  // The dish's foot goes where its rim, once tilted, will reach `lip`.
  lip = rim.moved(12.0 * side, -34.0)
  height = rim_height(@laid.dishes[from].vessel)
  @carry(hand, from, lip.moved((0.8 * height + 14.0) * side, 0.6 * height - 18.0))
  @pose.dishes[from].facing = -side
  @walk()
  if is_done or not @laid.dishes[from].is_full {
    @pose.dishes[from].tilt = 52.0
    @play(0.3)
  }

  if not is_done { return @give_up(hand, from) }
  @run_tea(from, into, Stream { top: lip, bottom: rim })
  @put_down(hand, from)
}

fn Director.run_tea(edit self, from: Size, into: Size, stream: Stream) {
  @pose.stream = stream
  @pose.dishes[from].tea = 0.0
  @pose.dishes[into].tea = 1.0
  @play(0.8)
  @pose.stream = none
}

fn Director.point_to(edit self, dishes: [Size]) {
  @pose.mood = :pointing
  in_order = @laid.in_order().filter(dish => dishes.has(dish))
  for dish in in_order.sorted_by(dish => Int(@laid.dishes[dish].guest)) {
    above = @pose.dishes[dish].at.moved(0.0, -rim_height(@laid.dishes[dish].vessel) - 38.0)
    @stand_at(above.x - 80.0)
    @pose.right_hand = above
    @walk()
    @pose.pointed.push(dish)
    @play(0.3)
  }

  @pose.mood = :attentive
  @go_back()
}

fn Director.search(edit self) {
  @pose.mood = :puzzled
  for guest in [Guest.fox, Guest.hare] {
    @stand_at(guest_x(guest) + 60.0)
    @walk()
  }

  @go_back()
  @shrug(:sorry)
}

fn Director.shrug(edit self, mood: Mood) {
  @pose.mood = mood
  @pose.left_hand = Point { x: @pose.waiter_x - 98.0, y: 112.0 }
  @pose.right_hand = Point { x: @pose.waiter_x + 98.0, y: 112.0 }
  @play(0.35)
  @play(0.9)
  @go_back()
}
