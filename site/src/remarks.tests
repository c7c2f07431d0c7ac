import ./meal { Meal }
import ./round { Round }

test "the remarks follow on from each other, and the waiter obeys all but the vague one" (
  meal: Meal,
  seed: Int,
) {
  round = Round(meal, seed)
  var laid = round.remarks[0].exchange.before
  for i, cue in meal.recipe().cues {
    exchange = round.remarks[i].exchange
    expect exchange.before == laid
    expect if cue == :vague {
      exchange.response is :points(_)
    } else {
      exchange.response is :does(_)
    }

    laid = exchange.after
  }

  expect round.laid == laid
}

test "supper opens with two remarks that differ by one tile" (seed: Int) {
  remarks = Round(:supper, seed).remarks
  (first, second) = (remarks[0].exchange.sentence, remarks[1].exchange.sentence)
  var differences = 0
  for i, tile in first {
    if second[i] != tile { differences += 1 }
  }

  expect differences == 1 and first.size == second.size
}

test "at a feast, he obeys a remark with an owner, and one with full or empty" (seed: Int) {
  obeyed = Round(:feast, seed).remarks
    .filter(remark => remark.exchange.response is :does(_))
    .flat_map(remark => remark.exchange.sentence)
  expect obeyed.has(:possessive) and obeyed.any(tile => tile is :fullness(_))
}
