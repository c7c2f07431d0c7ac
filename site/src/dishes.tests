import ./samples { sample_table, twins_table }

fn guests(laid: Table) -> List<Guest> { laid.dishes.map(dish => dish.guest) }
fn fullness(laid: Table) -> List<Bool> { laid.dishes.map(dish => dish.is_full) }

test "bringing a dish moves it alone, with its tea" {
  laid = sample_table().after(:bring(0, :hare))
  expect guests(laid) == [:hare, :fox, :fox, :bear, :owl, :owl]
  expect fullness(laid) == fullness(sample_table())
}

test "a swap works even when a guest has no room to spare" {
  laid = sample_table().after(:swap(5, 1))
  expect guests(laid) == [:fox, :owl, :fox, :bear, :owl, :fox]
  expect fullness(laid) == fullness(sample_table())
}

test "pouring fills one dish and empties the other" {
  laid = sample_table().after(:pour(5, 3))
  expect fullness(laid) == [true, false, false, true, true, false]
  expect guests(laid) == guests(sample_table())
}

test "each obstacle is named" {
  laid = sample_table()
  expect laid.obstacle(:bring(0, :fox)) == some(:already_there)
  expect laid.obstacle(:bring(3, :fox)) == some(:no_room)
  expect laid.obstacle(:swap(4, 5)) == some(:same_guest)
  expect laid.obstacle(:swap(4, 4)) == some(:same_guest)
  expect laid.obstacle(:pour(3, 5)) == some(:nothing_to_pour)
  expect laid.obstacle(:pour(0, 5)) == some(:already_full)
  expect laid.obstacle(:pour(0, 0)) == some(:already_full)
}

test "a twin isn't laid unless it's wanted, and nor is a fourth dish for one guest" {
  twin = Dish { vessel: :cup, color: :red, guest: :hare }
  fourth = Dish { vessel: :jug, color: :red, guest: :fox }
  expect Table(sample_table().dishes + [twin, fourth]) == sample_table()
}

test "a table looks the same whichever twin ends up where" {
  laid = twins_table()
  (poured, swapped) = (laid.after(:pour(0, 2)), laid.after(:swap(0, 2)))
  expect poured != swapped and poured.looks_like(swapped)
  expect not poured.looks_like(laid) and not poured.looks_like(laid.after(:pour(5, 2)))
}

test "a deed that would only turn each twin into the other changes nothing" {
  laid = twins_table()
  expect laid.after(:pour(5, 2)).obstacle(:swap(0, 2)) == some(:trades_twins)
  expect laid.after(:pour(0, 1)).obstacle(:swap(2, 0)) == some(:trades_twins)
  expect laid.after(:bring(2, :fox)).obstacle(:pour(0, 2)) == some(:trades_twins)
}
