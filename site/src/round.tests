test "a seed always gives the same round" (meal: Meal, seed: Int) {
  expect Round(meal, seed) == Round(meal, seed)
}
