// Can a round be won without luck? These tests have the linguist play a sample of rounds.
import ./linguist { Linguist }
import ./meal { Meal }

test "the remarks never give the whole language away, but it can be worked out with room to spare" {
  set_time_limit(3m)
  meal = each(Meal.all)
  linguist = Linguist(meal)
  for seed in 0..20 {
    expect linguist.experiments_needed(seed) is some(needed) and 1 <= needed <= meal.experiments - 2
  }
}
