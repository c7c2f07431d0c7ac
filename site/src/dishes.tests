import ./samples { sample_table }

fn guests(laid: Table) -> List<Guest> { laid.dishes.map(dish => dish.guest) }
fn fullness(laid: Table) -> List<Bool> { laid.dishes.map(dish => dish.is_full) }

test "bringing a dish moves it alone, with its tea" {
  laid = sample_table().after(:bring(0, :hare))
  expect guests(laid) == [:hare, :fox, :fox, :bear, :owl, :owl]
  expect fullness(laid) == fullness(sample_table())
}

test "a swap works even when a guest has no room to spare" {
  laid = sample_table().after(:swap(5, 1))
  expect guests(laid) == [:fox, :owl, :fox, :bear, :owl, :fox]
  expect fullness(laid) == fullness(sample_table())
}

test "pouring fills one dish and empties the other" {
  laid = sample_table().after(:pour(5, 3))
  expect fullness(laid) == [true, false, false, true, true, false]
  expect guests(laid) == guests(sample_table())
}

test "each obstacle is named" {
  laid = sample_table()
  expect laid.obstacle(:bring(0, :fox)) == some(:already_there)
  expect laid.obstacle(:bring(3, :fox)) == some(:no_room)
  expect laid.obstacle(:swap(4, 5)) == some(:same_guest)
  expect laid.obstacle(:swap(4, 4)) == some(:same_guest)
  expect laid.obstacle(:pour(3, 5)) == some(:nothing_to_pour)
  expect laid.obstacle(:pour(0, 5)) == some(:already_full)
  expect laid.obstacle(:pour(0, 0)) == some(:already_full)
}

test "a twin isn't laid, and nor is a fourth dish for one guest" {
  twin = Dish { vessel: :cup, color: :red, guest: :hare }
  fourth = Dish { vessel: :jug, color: :red, guest: :fox }
  expect Table(sample_table().dishes + [twin, fourth]) == sample_table()
}
