test "a seed always gives the same round" (meal: Meal, seed: Int) {
  expect Round(meal, seed) == Round(meal, seed)
}

test "the remarks follow on from each other, and the waiter obeys all but the vague one" (
  meal: Meal,
  seed: Int,
) {
  round = Round(meal, seed)
  var laid = round.remarks[0].exchange.before
  for i, cue in meal.recipe().cues {
    exchange = round.remarks[i].exchange
    expect exchange.before == laid
    expect if cue == :vague {
      exchange.response is :points(_)
    } else {
      exchange.response is :does(_)
    }

    laid = exchange.after
  }

  expect round.laid == laid
}

test "supper opens with two remarks that differ by one tile" (seed: Int) {
  remarks = Round(:supper, seed).remarks
  (first, second) = (remarks[0].exchange.sentence, remarks[1].exchange.sentence)
  var differences = 0
  for i, tile in first {
    if second[i] != tile { differences += 1 }
  }

  expect differences == 1 and first.size == second.size
}

test "no request is met by repeating a remark" {
  set_time_limit(2m)
  for meal in Meal.all {
    for seed in 0..100 {
      round = Round(meal, seed)
      for request in round.requests {
        for remark in round.remarks {
          repeated = hear(round.language.grammar, request.laid, remark.exchange.sentence)
          expect not repeated.after.looks_like(request.wanted)
        }
      }
    }
  }
}
