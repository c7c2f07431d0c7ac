// Can a round be won without luck? These tests have the linguist play a sample of rounds, and
// slow/every_round.stet has her play far more.
import ./linguist { Linguist }
import ./meal { Meal }
import ./round { Round }

// Of those that she has played, this is the first that took her eight experiments.
const hardest_feast = 4226

fn expect_fair(meal: Meal, seeds: [Int]) {
  linguist = Linguist(meal)
  for seed in seeds {
    needed = linguist.experiments_needed(Round(meal, seed))
    expect needed is some(count) and 1 <= count <= meal.experiments - 2
  }
}

test "the remarks never give the whole language away, but it can be worked out with room to spare" {
  set_time_limit(3m)
  expect_fair(each(Meal.supper, Meal.dinner, Meal.banquet), List.filled_by(300, seed => seed))
}

// A linguist who only asked whether he'd obey took 7 and 8 at these dinners, and ran out of
// experiments at these banquets. They take noticing where he gets lost.
test "so can the rounds that once looked unfair" {
  expect_fair(:dinner, [58, 34_119])
  expect_fair(:banquet, [8285, 9187, 16_160])
}

test "so can the hardest rounds that the lobby deals" {
  expect_fair(:supper, [3635])
  expect_fair(:dinner, [33_061, 101_695])
  expect_fair(:banquet, [3243])
}

// A feast takes her some ten times as long as a banquet.
test "a feast can be worked out with room to spare too" {
  set_time_limit(3m)
  expect_fair(:feast, List.filled_by(40, seed => seed) + [hardest_feast])
}

// In these, no sentence tells a color from full or empty until some tea has been poured.
test "so can the feasts whose table has to be changed first" {
  set_time_limit(2m)
  expect_fair(:feast, [241, 1828])
}
