// Lays a table at random, with or without twins.
import random { Rng }
import ./dishes { Color, Dish, Guest, Table, Vessel, are_alike, has_no_twins }

// Lays three of one vessel, two of another and one of the last, so that some need a color to single
// them out and one doesn't. Half are full, and every guest has room for one more.
pub fn lay_table(edit rng: Rng) -> Table {
  claim has_no_twins(result.dishes)

  var kinds = List<(Vessel, Color)>()
  for i, vessel in rng.sample(Vessel.all, 3) {
    for color in rng.sample(Color.all, i + 1) { kinds.push((vessel, color)) }
  }

  rng.shuffle(edit kinds)
  guests = rng.sample(Guest.all, 4)
  full = rng.sample([0, 1, 2, 3, 4, 5], 3)
  Table(List.filled_by(kinds.size, i => Dish {
    vessel: kinds[i].0,
    color: kinds[i].1,
    guest: guests[i % guests.size],
    is_full: full.has(i),
  }))
}

// Lays a table without twins, and then repaints one dish to match another of its vessel. Every
// color is still there.
pub fn lay_twins(edit rng: Rng) -> Table {
  loop {
    var dishes = copy lay_table(edit rng).dishes
    [model, painted] =
      rng.sample(List.filled_by(dishes.size, i => i), 2) else panic("the table is bare")
    is_color_spare = dishes.count(dish => dish.color == dishes[painted].color) > 1
    dishes[painted].color = dishes[model].color
    laid = Table(dishes, allows_twins: true)
    if is_color_spare and are_alike(dishes[model], dishes[painted]) and can_be_parted(laid) {
      return laid
    }
  }
}

// Twins that stand together, equally full, would stay so for good.
pub fn can_be_parted(laid: Table) -> Bool { laid.dishes.all(dish => laid.copies_of(dish) == 1) }
