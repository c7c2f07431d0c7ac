// All that's fixed before the player says a word: the language, what's overheard, and what the host
// will ask for. A meal and a seed always give the same round.
import random
import ./dishes { Table }
import ./language { Language }
import ./meal { Meal }
import ./remarks { Remark, overhear }
import ./requests { Request, can_be_met, has_both_needs, make_requests, request_count }

// The lobby draws its seeds from below this, and slow/every_round.stet plays them all.
pub const seed_limit = 1_000_000

pub type Round {
  pub readonly language: Language,
  pub readonly remarks: List<Remark>,
  // This is how the guests left the table, and where the experiments begin.
  pub readonly laid: Table,
  pub readonly requests: List<Request>,
}
  claim @requests.size == request_count
  claim every request in @requests { can_be_met(request, @language) }

pub fn Round.new(meal: Meal, seed: Int) -> Round {
  claim if meal == :feast { has_both_needs(result.requests, result.language.grammar) }

  var rng = random.stream(seed, Int(meal))
  recipe = meal.recipe()
  language = Language.invent(recipe, edit rng)
  remarks = overhear(recipe, language.grammar, edit rng)
  laid = (remarks.last() else panic("every meal has cues")).exchange.after
  Round { language, remarks, laid, requests: make_requests(recipe, language, remarks, edit rng) }
}
