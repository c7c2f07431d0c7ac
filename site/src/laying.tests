import random
import ./round { Round }

test "every table has six dishes, half of them full, with every vessel and color" (seed: Int) {
  var rng = random.new(seed)
  dishes = lay_table(edit rng).dishes
  expect dishes.size == 6 and dishes.count(dish => dish.is_full) == 3
  expect Set.of(dishes.map(dish => dish.vessel)).size == 3
  expect Set.of(dishes.map(dish => dish.color)).size == 3
}

test "every table of a feast has six dishes, of which just two are twins" (seed: Int) {
  round = Round(:feast, seed)
  tables = round.remarks.map(remark => remark.exchange.before)
    + [round.laid]
    + round.requests.map(request => request.laid)
  for laid in tables {
    expect laid.dishes.size == 6 and Set.of(laid.dishes).size == 6
    expect Set.of(laid.dishes.map(dish => (dish.vessel, dish.color))).size == 5
    expect Set.of(laid.dishes.map(dish => dish.color)).size == 3
  }
}
