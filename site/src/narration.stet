// Puts the table and the waiter's doings into English.
import ./commands { Description }
import ./dishes { Deed, Dish, Guest, Obstacle, Table }
import ./evening { Evening }
import ./grammar { Tile }
import ./round { Round, request_count }
import ./waiter { Exchange }

pub table guest_name(guest: Guest) -> Str {
  :fox  => "Fox"
  :bear => "Bear"
  :owl  => "Owl"
  :hare => "Hare"
}

pub fn gloss(tile: Tile) -> Text {
  match tile {
    :verb(verb) => verb.name
    :color(color) => color.name
    :vessel(vessel) => vessel.name
    :guest(guest) => guest_name(guest)
    :ending(:what, _) => "-what"
    :ending(:goal, _) => "-where"
  }
}

pub fn listed(items: [Text]) -> Text {
  if items.size < 2 { return items.join("") }
  "{items[..items.size - 1].join(", ")} and {items[items.size - 1]}"
}

fn with_contents(dish: Dish) -> Text {
  "{if dish.is_full { "a full" } else { "an empty" }} {dish.color.name} {dish.vessel.name}"
}

// Says all that the picture of a table shows.
pub fn describe_table(laid: Table) -> Text {
  places = Guest.all.map(guest => {
    dishes = laid.dishes.filter(dish => dish.guest == guest).map(dish => with_contents(dish))
    "The {guest_name(guest)} has {if dishes.is_empty() { "nothing" } else { listed(dishes) }}."
  })

  places.join(" ")
}

fn name_of(dish: Dish) -> Text { "the {dish.color.name} {dish.vessel.name}" }

// Says how the wanted table differs from the one that's laid, and not how to get there.
pub fn describe_wish(laid: Table, wanted: Table) -> Text {
  var changes = List<Text>()
  for i, dish in wanted.dishes {
    if dish.guest != laid.dishes[i].guest {
      changes.push("{name_of(dish)} in front of the {guest_name(dish.guest)}")
    } else if dish.is_full != laid.dishes[i].is_full {
      changes.push("{name_of(dish)} {if dish.is_full { "full" } else { "empty" }}")
    }
  }

  listed(changes)
}

pub fn narrate(exchange: Exchange) -> Text {
  dishes = exchange.before.dishes
  match exchange.response {
    :does(deed) => "He {deed_verb(deed)}s {deed_objects(deed, dishes)}."
    :balks(deed, obstacle) =>
      "He would {deed_verb(deed)} {deed_objects(deed, dishes)}, but {excuse(obstacle)}."
    :points(pointed) =>
      "He points to {listed(pointed.map(i => name_of(dishes[i])))}, and moves nothing."
    :finds_nothing(sought) => {
      names = listed(sought.map(description => in_english(description)))
      "He looks for {names}, and finds {if sought.size == 1 { "none" } else { "neither" }}."
    }
    :is_puzzled(followed) => puzzlement(followed, exchange.sentence.size)
  }
}

fn in_english(description: Description) -> Text {
  color = description.color else return "the {description.vessel.name}"
  "the {color.name} {description.vessel.name}"
}

table deed_verb(deed: Deed) -> Str {
  :bring(_, _) => "bring"
  :swap(_, _)  => "swap"
  :pour(_, _)  => "pour"
}

fn deed_objects(deed: Deed, dishes: [Dish]) -> Text {
  match deed {
    :bring(dish, guest) => "{name_of(dishes[dish])} to the {guest_name(guest)}"
    :swap(a, b) => "{name_of(dishes[a])} with {if a == b { "itself" } else { name_of(dishes[b]) }}"
    :pour(a, b) => "{name_of(dishes[a])} into {if a == b { "itself" } else { name_of(dishes[b]) }}"
  }
}

table excuse(obstacle: Obstacle) -> Str {
  :already_there   => "it’s there already"
  :no_room         => "there’s no room"
  :same_guest      => "that would change nothing"
  :nothing_to_pour => "there’s nothing to pour"
  :already_full    => "that’s full already"
}

fn puzzlement(followed: Int, spoken: Int) -> Text {
  if followed == spoken { return "He follows every tile, and waits for the rest." }
  if followed == 0 { return "He’s lost from the very first tile." }
  "He follows {followed.with_noun("tile", "tiles")}, and then he’s lost."
}

// How far an evening has got.
pub fn standing(evening: Evening, round: Round) -> Text {
  if evening.stage == :over {
    return "{evening.score(round)} of {request_count} requests met"
  }

  if evening.course() is some(course) { return "Request {course + 1} of {request_count}" }
  "{evening.experiments_left().with_noun("experiment", "experiments")} left"
}
