// All that's fixed before the player says a word: the language, what's overheard, and what the host
// will ask for. A meal and a seed always give the same round.
import random { Rng }
import ./asking { ask_by_color, can_ask_for, possible_deeds }
import ./chance { pick }
import ./commands { Command, Description, Verb }
import ./dishes { Deed, Guest, Table, Vessel }
import ./feast { feast_command, feast_requests, has_both_needs }
import ./grammar { Grammar, Role, Tile, longest_sentence }
import ./language { Language }
import ./laying { lay_table, lay_twins }
import ./meal { Cue, Meal, Recipe }
import ./waiter { Exchange, hear }

pub const request_count = 3

// The lobby draws its seeds from below this, and slow/every_round.stet plays them all.
pub const seed_limit = 1_000_000

// The overheard remarks are the most varied of this many conversations.
const conversations_tried = 24

pub data Remark { speaker: Guest, exchange: Exchange }

// The table is laid afresh for each request, so one slip doesn't spoil the next.
pub data Request { laid: Table, wanted: Table, solution: List<Tile> }

pub spec fn can_be_met(request: Request, language: Language) -> Bool {
  not request.wanted.looks_like(request.laid)
    and hear(language.grammar, request.laid, request.solution).after == request.wanted
    and request.solution.size <= longest_sentence
    and every tile in request.solution { language.rack().has(tile) }
}

pub type Round {
  pub readonly language: Language,
  pub readonly remarks: List<Remark>,
  // This is how the guests left the table, and where the experiments begin.
  pub readonly laid: Table,
  pub readonly requests: List<Request>,
}
  claim @requests.size == request_count
  claim every request in @requests { can_be_met(request, @language) }

pub fn Round.new(meal: Meal, seed: Int) -> Round {
  claim if meal == :feast { has_both_needs(result.requests, result.language.grammar) }

  var rng = random.stream(seed, Int(meal))
  recipe = meal.recipe()
  language = Language.invent(recipe, edit rng)
  remarks = overhear(recipe, language.grammar, edit rng)
  laid = (remarks.last() else panic("every meal has cues")).exchange.after
  if recipe.has_twins {
    return Round { language, remarks, laid, requests: feast_requests(language, remarks, edit rng) }
  }

  requests: List<Request> = [
    make_request(:bring, language, remarks, edit rng),
    make_request(:swap, language, remarks, edit rng),
    make_request(:pour, language, remarks, edit rng),
  ]
  Round { language, remarks, laid, requests }
}

fn overhear(recipe: Recipe, grammar: Grammar, edit rng: Rng) -> List<Remark> {
  var conversations = List<List<Remark>>()
  for _ in 0..conversations_tried { conversations.push(converse(recipe, grammar, edit rng)) }
  conversations.max_by(remarks => variety(remarks)) else panic("no conversation was tried")
}

// How many different tiles the player sees the waiter act on.
fn variety(remarks: [Remark]) -> Int {
  obeyed = remarks.filter(remark => remark.exchange.response is :does(_))
  Set.of(obeyed.flat_map(remark => remark.exchange.sentence)).size
}

fn converse(recipe: Recipe, grammar: Grammar, edit rng: Rng) -> List<Remark> {
  var laid = if recipe.has_twins { lay_twins(edit rng) } else { lay_table(edit rng) }
  var remarks = List<Remark>()
  speakers = rng.sample(Guest.all, 4)
  habit = pick(Role.all, edit rng)
  for i, cue in recipe.cues {
    leading = if recipe.do_phrases_vary { pick(Role.all, edit rng) } else { habit }
    command = command_on(cue, laid, remarks, edit rng)
    exchange = hear(grammar, laid, grammar.say(command, leading))
    laid = exchange.after
    remarks.push(Remark { speaker: speakers[i % speakers.size], exchange })
  }

  remarks
}

fn command_on(cue: Cue, laid: Table, earlier: [Remark], edit rng: Rng) -> Command {
  deeds = match cue {
    :bring => possible_deeds(:bring, laid)
    :bring_again => possible_deeds(:bring, laid).filter(deed => brings_again(deed, earlier))
    :swap => possible_deeds(:swap, laid)
    :pour => possible_deeds(:pour, laid)
    :vague => return vague_command(laid, edit rng)
    :swap_by_owner => return feast_command(:swap, :owner, laid, edit rng)
    :pour_by_fullness => return feast_command(:pour, :fullness, laid, edit rng)
  }

  // A color doesn't single a twin out.
  clear = deeds.filter(deed => not deed.dishes().any(i => laid.is_twin(laid.dishes[i])))
  ask_by_color(pick(clear, edit rng), laid)
}

fn brings_again(deed: Deed, earlier: [Remark]) -> Bool {
  :bring(dish, _) = deed else return false
  earlier.any(remark => remark.exchange.response is :does(:bring(brought, _)) and brought == dish)
}

fn vague_command(laid: Table, edit rng: Rng) -> Command {
  shared = Vessel.all.filter(vessel => laid.dishes.count(dish => dish.vessel == vessel) > 1)
  :bring(Description { vessel: pick(shared, edit rng) }, pick(Guest.all, edit rng))
}

fn make_request(verb: Verb, language: Language, remarks: [Remark], edit rng: Rng) -> Request {
  claim can_be_met(result, language)

  laid = lay_table(edit rng)
  deeds = possible_deeds(verb, laid)
    .filter(deed => is_new(ask_by_color(deed, laid), language.grammar, remarks))
  deed = pick(deeds, edit rng)
  proof can_ask_for(deed, laid, language.grammar, :what)
  Request {
    laid,
    wanted: laid.after(deed),
    solution: language.grammar.say(ask_by_color(deed, laid), :what),
  }
}

// Repeating the guests is never enough. A dish always goes to someone whose name wasn't overheard.
fn is_new(command: Command, grammar: Grammar, remarks: [Remark]) -> Bool {
  not remarks.any(remark => match command {
    :bring(_, guest) => remark.exchange.sentence.has(:guest(guest))
    :swap(a, b) => grammar.can_mean(remark.exchange.sentence, command)
      or grammar.can_mean(remark.exchange.sentence, :swap(b, a))
    :pour(_, _) => grammar.can_mean(remark.exchange.sentence, command)
  })
}
