// What a royal feast adds to a round: twins on the table, and remarks and requests that take more
// than a color.
import random { Rng }
import ./asking { Means, possible_deeds, ways_to_ask }
import ./chance { pick }
import ./commands { Command, Verb }
import ./dishes { Table }
import ./grammar { Grammar, Role, Tile }
import ./language { Language }
import ./laying { can_be_parted, lay_twins }
import ./round { Remark, Request, can_be_met, request_count }
import ./waiter { hear, respond }

// No sentence at all meets the request without the tile for these means.
spec fn needs(request: Request, means: Means, grammar: Grammar) -> Bool {
  every sentence: List<Tile> {
    if meets(sentence, request, grammar) { shows(sentence, means) }
  }
}

spec fn meets(sentence: [Tile], request: Request, grammar: Grammar) -> Bool {
  hear(grammar, request.laid, sentence).after.looks_like(request.wanted)
}

spec fn shows(sentence: [Tile], means: Means) -> Bool {
  match means {
    :owner => sentence.has(:possessive)
    :fullness => sentence.has(:fullness(:full)) or sentence.has(:fullness(:empty))
  }
}

pub spec fn has_both_needs(requests: [Request], grammar: Grammar) -> Bool {
  any i in 0..requests.size {
    any j in 0..requests.size {
      i != j and needs(requests[i], :owner, grammar) and needs(requests[j], :fullness, grammar)
    }
  }
}

// A remark that he'll obey. If it can, it uses the means on a twin, which shows what they're for.
pub fn feast_command(verb: Verb, means: Means, laid: Table, edit rng: Rng) -> Command {
  commands = possible_deeds(verb, laid)
    .filter(deed => can_be_parted(laid.after(deed)))
    .flat_map(deed => ways_to_ask(deed, laid))
    .filter(command => means.is_used_by(command))
  twins = laid.dishes.filter(dish => laid.is_twin(dish))
  telling = commands.filter(command => {
    command.descriptions().any(named => means.is_in(named) and twins.any(twin => named.fits(twin)))
  })

  pick(if telling.is_empty() { commands } else { telling }, edit rng)
}

pub fn feast_requests(language: Language, remarks: [Remark], edit rng: Rng) -> List<Request> {
  claim result.size == request_count and every request in result { can_be_met(request, language) }
  claim has_both_needs(result, language.grammar)

  verbs = rng.sample(Verb.all, request_count)
  by_owner = rng.below(request_count)
  by_fullness = (by_owner + 1 + rng.below(request_count - 1)) % request_count
  var requests = List<Request>()
  for course in 0..request_count {
    needed: Means? = if course == by_owner {
      :owner
    } else if course == by_fullness {
      :fullness
    } else {
      none
    }

    requests.push(feast_request(verbs[course], needed, language, remarks, edit rng))
  }

  requests
}

// Tries deeds on fresh tables, until one makes the request that's wanted.
fn feast_request(
  verb: Verb,
  needed: Means?,
  language: Language,
  remarks: [Remark],
  edit rng: Rng,
) -> Request {
  claim can_be_met(result, language)
  claim if needed is some(means) { needs(result, means, language.grammar) }

  grammar = language.grammar
  loop {
    laid = lay_twins(edit rng)
    deed = pick(possible_deeds(verb, laid), edit rng)
    ways = ways_to_ask(deed, laid)
    command = ways.first() else continue

    // Most deeds fail this, which is far quicker than the search that has the last word.
    if needed is some(means) and not ways.all(way => means.is_used_by(way)) { continue }
    if not grammar.can_say(command) or respond(command, laid) != :does(deed) { continue }
    request = Request { laid, wanted: laid.after(deed), solution: grammar.say(command, :what) }
    if needed is some(means) and has_way_round(request, means, grammar) { continue }
    if not remarks.any(
      remark => hear(grammar, laid, remark.exchange.sentence).after.looks_like(request.wanted)
    ) {
      return request
    }
  }
}

fn has_way_round(request: Request, means: Means, grammar: Grammar) -> Bool {
  claim if not result and not request.laid.looks_like(request.wanted) {
    needs(request, means, grammar)
  }

  prove every command: Command {
    every leading: Role {
      not means.is_used_by(command) or shows(grammar.say(command, leading), means)
    }
  } by {
    is_shown(means, command, grammar)
  }

  grammar.commands().any(command => {
    not means.is_used_by(command)
      and respond(command, request.laid) is :does(deed)
      and request.laid.after(deed).looks_like(request.wanted)
  })
}

proof fn is_shown(means: Means, command: Command, grammar: Grammar) {
  claim every leading: Role {
    not means.is_used_by(command) or shows(grammar.say(command, leading), means)
  }
}
