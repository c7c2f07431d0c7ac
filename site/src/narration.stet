// Puts the table and the waiter's doings into English.
import ./commands { Description }
import ./dishes { Deed, Dish, Guest, Obstacle, Table, are_alike }
import ./evening { Evening }
import ./grammar { Tile }
import ./requests { request_count }
import ./round { Round }
import ./waiter { Exchange }

pub table guest_name(guest: Guest) -> Str {
  :fox  => "Fox"
  :bear => "Bear"
  :owl  => "Owl"
  :hare => "Hare"
}

pub fn gloss(tile: Tile) -> Text {
  match tile {
    :verb(verb) => verb.name
    :color(color) => color.name
    :vessel(vessel) => vessel.name
    :guest(guest) => guest_name(guest)
    :ending(:what, _) => "-what"
    :ending(:goal, _) => "-where"
    :fullness(fullness) => fullness.name
    :possessive => "-’s"
  }
}

pub fn join_with_and(items: [Text]) -> Text {
  if items.size < 2 { return items.join("") }
  "{items[..items.size - 1].join(", ")} and {items[items.size - 1]}"
}

fn kind_of(dish: Dish) -> Text { "{dish.color.name} {dish.vessel.name}" }

fn with_contents(dish: Dish) -> Text {
  "{if dish.is_full { "a" } else { "an" }} {dish.fullness().name} {kind_of(dish)}"
}

// Says all that the picture of a table shows.
pub fn describe_table(laid: Table) -> Text {
  in_order = laid.in_order().map(i => laid.dishes[i])
  places = Guest.all.map(guest => {
    dishes = in_order.filter(dish => dish.guest == guest).map(dish => with_contents(dish))
    "The {guest_name(guest)} has {if dishes.is_empty() { "nothing" } else { join_with_and(dishes) }}."
  })

  places.join(" ")
}

// A twin is named by where it stands, or by its tea if they stand together.
fn name_of(dish: Dish, dishes: [Dish]) -> Text {
  if dishes.count(other => other == dish) > 1 { return "both {kind_of(dish)}s" }
  twin = dishes.first_where(other => other != dish and are_alike(other, dish))
    else return "the {kind_of(dish)}"
  if twin.guest == dish.guest { return "the {dish.fullness().name} {kind_of(dish)}" }
  "the {guest_name(dish.guest)}’s {kind_of(dish)}"
}

// Twins that can't be told apart share one name.
fn names_of(indexes: [Size], laid: Table) -> Text {
  var names = List<Text>()
  for i in laid.in_order() {
    name = name_of(laid.dishes[i], laid.dishes)
    if indexes.has(i) and not names.has(name) { names.push(name) }
  }

  join_with_and(names)
}

// Says how the wanted table differs from the one that's laid, and not how to get there.
pub fn describe_wish(laid: Table, wanted: Table) -> Text {
  var changes = List<Text>()
  for i in laid.in_order() {
    (was, dish) = (laid.dishes[i], wanted.dishes[i])
    if dish.guest != was.guest {
      changes.push("{name_of(was, laid.dishes)} in front of the {guest_name(dish.guest)}")
    } else if dish.is_full != was.is_full {
      changes.push("{name_of(was, laid.dishes)} {dish.fullness().name}")
    }
  }

  join_with_and(changes)
}

pub fn narrate(exchange: Exchange) -> Text {
  dishes = exchange.before.dishes
  match exchange.response {
    :does(deed) => "He {deed_verb(deed)}s {deed_objects(deed, dishes)}."
    :balks(deed, obstacle) =>
      "He would {deed_verb(deed)} {deed_objects(deed, dishes)}, but {excuse(obstacle)}."
    :points(pointed) => "He points to {names_of(pointed, exchange.before)}, and moves nothing."
    :finds_nothing(sought) => {
      names = join_with_and(sought.map(description => in_english(description)))
      "He looks for {names}, and finds {if sought.size == 1 { "none" } else { "neither" }}."
    }
    :is_puzzled(followed) => puzzlement(followed, exchange.sentence.size)
  }
}

fn in_english(description: Description) -> Text {
  vessel = description.vessel.name
  match description.qualifier {
    none => "the {vessel}"
    some(:color(color)) => "the {color.name} {vessel}"
    some(:fullness(fullness)) => "the {fullness.name} {vessel}"
    some(:owner(guest)) => "the {guest_name(guest)}’s {vessel}"
  }
}

table deed_verb(deed: Deed) -> Str {
  :bring(_, _) => "bring"
  :swap(_, _)  => "swap"
  :pour(_, _)  => "pour"
}

fn deed_objects(deed: Deed, dishes: [Dish]) -> Text {
  match deed {
    :bring(dish, guest) => "{name_of(dishes[dish], dishes)} to the {guest_name(guest)}"
    :swap(a, b) => "{name_of(dishes[a], dishes)} with {partner(a, b, dishes)}"
    :pour(a, b) => "{name_of(dishes[a], dishes)} into {partner(a, b, dishes)}"
  }
}

fn partner(first: Size, second: Size, dishes: [Dish]) -> Text {
  if first == second { "itself" } else { name_of(dishes[second], dishes) }
}

table excuse(obstacle: Obstacle) -> Str {
  :already_there   => "it’s there already"
  :no_room         => "there’s no room"
  :same_guest      => "that would change nothing"
  :trades_twins    => "that would change nothing"
  :nothing_to_pour => "there’s nothing to pour"
  :already_full    => "that’s full already"
}

fn puzzlement(followed: Int, spoken: Int) -> Text {
  if followed == spoken { return "He follows every tile, and waits for the rest." }
  if followed == 0 { return "He’s lost from the very first tile." }
  "He follows {followed.with_noun("tile", "tiles")}, and then he’s lost."
}

// How far an evening has got.
pub fn standing(evening: Evening, round: Round) -> Text {
  if evening.stage == :over {
    return "{evening.score(round)} of {request_count} requests met"
  }

  if evening.course() is some(course) { return "Request {course + 1} of {request_count}" }
  "{evening.experiments_left().with_noun("experiment", "experiments")} left"
}
