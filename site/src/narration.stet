// Puts the table and the waiter's doings into English.
import ./dishes { Dish, Guest, Table }

pub table guest_name(guest: Guest) -> Str {
  :fox  => "Fox"
  :bear => "Bear"
  :owl  => "Owl"
  :hare => "Hare"
}

fn listed(items: [Text]) -> Text {
  if items.size < 2 { return items.join("") }
  "{items[..items.size - 1].join(", ")} and {items[items.size - 1]}"
}

fn with_contents(dish: Dish) -> Text {
  "{if dish.is_full { "a full" } else { "an empty" }} {dish.color.name} {dish.vessel.name}"
}

// Says all that the picture of a table shows.
pub fn describe_table(laid: Table) -> Text {
  places = Guest.all.map(guest => {
    dishes = laid.dishes.filter(dish => dish.guest == guest).map(dish => with_contents(dish))
    "The {guest_name(guest)} has {if dishes.is_empty() { "nothing" } else { listed(dishes) }}."
  })

  places.join(" ")
}
