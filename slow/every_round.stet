// Plays every supper, dinner and banquet that the lobby can deal, and feasts for twenty minutes.
// That takes nearly an hour on four cores, so the gate leaves it out. Run it after a change to the
// linguist, the waiter or the number of experiments. It plays just the meals that you name, if you
// name any:
//
//     stet build slow/every_round.stet -o tmp/every_round && tmp/every_round feast
import parallel
import /site/src/linguist { Linguist }
import /site/src/meal { Meal }
import /site/src/round { Round, seed_limit }
import /site/src/waiter { hear }

const experiments_to_spare = 2
const time_for_feasts = 20m
const batch_size = 1000

type Verdict = learned(experiments: Int) | not_learned | met_by_repeating

fn judge(round: Round, linguist: Linguist) -> Verdict {
  for request in round.requests {
    for remark in round.remarks {
      repeated = hear(round.language.grammar, request.laid, remark.exchange.sentence)
      if repeated.after.looks_like(request.wanted) { return :met_by_repeating }
    }
  }

  :learned(linguist.experiments_needed(round) else return :not_learned)
}

// Prints each unfair round and a tally, and returns how many were unfair.
fn play_all(meal: Meal) -> Int {
  linguist = Linguist(meal)
  started = Clock.monotonic()
  var verdicts = List<Verdict>()
  for first in 0..seed_limit by batch_size {
    if meal == :feast and Clock.monotonic() - started >= time_for_feasts { break }
    verdicts += parallel.filled_by(batch_size, i => judge(Round(meal, first + i), linguist))
  }

  Console.print("{meal.name}: played the first {verdicts.size} rounds")
  var unfair = 0
  for seed, verdict in verdicts {
    complaint: Text = match verdict {
      :learned(needed) if 1 <= needed <= meal.experiments - experiments_to_spare => continue
      :learned(needed) => "took {needed} experiments"
      :not_learned => "wasn't learned"
      :met_by_repeating => "has a request that a remark meets"
    }

    Console.print("{meal.name}-{seed} {complaint}")
    unfair += 1
  }

  for needed in 0..=meal.experiments {
    if verdicts.find(:learned(needed)) is some(seed) {
      count = verdicts.count(verdict => verdict == :learned(needed))
      Console.print("{meal.name}: {count} rounds took {needed}, such as {meal.name}-{seed}")
    }
  }

  unfair
}

fn main() -> u8 {
  var unfair = 0
  named = Env.args()
  for meal in Meal.all {
    if named.is_empty() or named.any(name => name == meal.name) { unfair += play_all(meal) }
  }

  Console.print("{unfair} rounds were unfair")
  if unfair == 0 { 0 } else { 1 }
}
