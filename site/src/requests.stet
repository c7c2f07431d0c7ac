// The arrangements of the table that the host asks for, each with a sentence that meets it.
import random { Rng }
import ./asking { Means, ask_by_color, can_ask_for, possible_deeds, ways_to_ask }
import ./chance { pick }
import ./commands { Command, Verb }
import ./dishes { Table }
import ./grammar { Grammar, Role, Tile, longest_sentence }
import ./language { Language }
import ./laying { lay_table, lay_twins }
import ./meal { Recipe }
import ./remarks { Remark }
import ./waiter { hear, respond }

pub const request_count = 3

// The table is laid afresh for each request, so one slip doesn't spoil the next.
pub data Request { laid: Table, wanted: Table, solution: List<Tile> }

pub spec fn can_be_met(request: Request, language: Language) -> Bool {
  not request.wanted.looks_like(request.laid)
    and hear(language.grammar, request.laid, request.solution).after == request.wanted
    and request.solution.size <= longest_sentence
    and every tile in request.solution { language.rack().has(tile) }
}

// No sentence at all meets the request without the tile for these means.
spec fn needs(request: Request, means: Means, grammar: Grammar) -> Bool {
  every sentence: List<Tile> {
    if meets(sentence, request, grammar) { shows(sentence, means) }
  }
}

spec fn meets(sentence: [Tile], request: Request, grammar: Grammar) -> Bool {
  hear(grammar, request.laid, sentence).after.looks_like(request.wanted)
}

spec fn shows(sentence: [Tile], means: Means) -> Bool {
  match means {
    :owner => sentence.has(:possessive)
    :fullness => sentence.has(:fullness(:full)) or sentence.has(:fullness(:empty))
  }
}

pub spec fn has_both_needs(requests: [Request], grammar: Grammar) -> Bool {
  any i in 0..requests.size {
    any j in 0..requests.size {
      i != j and needs(requests[i], :owner, grammar) and needs(requests[j], :fullness, grammar)
    }
  }
}

// Requests are made in two ways. `plain_request` sifts a table's deeds and then draws one, while
// `twin_request` draws a table and a deed, and starts again if they won't do. One way could serve
// every meal, but it would draw other numbers, so both have to stay for seeds to keep their rounds.
pub fn make_requests(
  recipe: Recipe,
  language: Language,
  remarks: [Remark],
  edit rng: Rng,
) -> List<Request> {
  claim result.size == request_count and every request in result { can_be_met(request, language) }
  claim if recipe.has_twins { has_both_needs(result, language.grammar) }

  if recipe.has_twins {
    twin_requests(language, remarks, edit rng)
  } else {
    [
      plain_request(:bring, language, remarks, edit rng),
      plain_request(:swap, language, remarks, edit rng),
      plain_request(:pour, language, remarks, edit rng),
    ]
  }
}

fn plain_request(verb: Verb, language: Language, remarks: [Remark], edit rng: Rng) -> Request {
  claim can_be_met(result, language)

  laid = lay_table(edit rng)
  deeds = possible_deeds(verb, laid)
    .filter(deed => is_new(ask_by_color(deed, laid), language.grammar, remarks))
  deed = pick(deeds, edit rng)
  proof can_ask_for(deed, laid, language.grammar, :what)
  Request {
    laid,
    wanted: laid.after(deed),
    solution: language.grammar.say(ask_by_color(deed, laid), :what),
  }
}

// Repeating the guests is never enough. A dish always goes to someone whose name wasn't overheard.
fn is_new(command: Command, grammar: Grammar, remarks: [Remark]) -> Bool {
  not remarks.any(remark => match command {
    :bring(_, guest) => remark.exchange.sentence.has(:guest(guest))
    :swap(a, b) => grammar.can_mean(remark.exchange.sentence, command)
      or grammar.can_mean(remark.exchange.sentence, :swap(b, a))
    :pour(_, _) => grammar.can_mean(remark.exchange.sentence, command)
  })
}

// The verbs come in any order. One request needs an owner, and another needs full or empty.
fn twin_requests(language: Language, remarks: [Remark], edit rng: Rng) -> List<Request> {
  claim result.size == request_count and every request in result { can_be_met(request, language) }
  claim has_both_needs(result, language.grammar)

  verbs = rng.sample(Verb.all, request_count)
  by_owner = rng.below(request_count)
  by_fullness = (by_owner + 1 + rng.below(request_count - 1)) % request_count
  var requests = List<Request>()
  for course in 0..request_count {
    needed: Means? = if course == by_owner {
      :owner
    } else if course == by_fullness {
      :fullness
    } else {
      none
    }

    requests.push(twin_request(verbs[course], needed, language, remarks, edit rng))
  }

  requests
}

// Tries deeds on fresh tables, until one makes the request that's wanted.
fn twin_request(
  verb: Verb,
  needed: Means?,
  language: Language,
  remarks: [Remark],
  edit rng: Rng,
) -> Request {
  claim can_be_met(result, language)
  claim if needed is some(means) { needs(result, means, language.grammar) }

  grammar = language.grammar
  loop {
    laid = lay_twins(edit rng)
    deed = pick(possible_deeds(verb, laid), edit rng)
    ways = ways_to_ask(deed, laid)
    command = ways.first() else continue

    // Most deeds fail this, which is far quicker than the search that has the last word.
    if needed is some(means) and not ways.all(way => means.is_used_by(way)) { continue }
    if not grammar.can_say(command) or respond(command, laid) != :does(deed) { continue }
    request = Request { laid, wanted: laid.after(deed), solution: grammar.say(command, :what) }
    if needed is some(means) and has_way_round(request, means, grammar) { continue }
    if not remarks.any(
      remark => hear(grammar, laid, remark.exchange.sentence).after.looks_like(request.wanted)
    ) {
      return request
    }
  }
}

fn has_way_round(request: Request, means: Means, grammar: Grammar) -> Bool {
  claim if not result and not request.laid.looks_like(request.wanted) {
    needs(request, means, grammar)
  }

  prove every command: Command {
    every leading: Role {
      not means.is_used_by(command) or shows(grammar.say(command, leading), means)
    }
  } by {
    is_shown(means, command, grammar)
  }

  grammar.commands().any(command => {
    not means.is_used_by(command)
      and respond(command, request.laid) is :does(deed)
      and request.laid.after(deed).looks_like(request.wanted)
  })
}

proof fn is_shown(means: Means, command: Command, grammar: Grammar) {
  claim every leading: Role {
    not means.is_used_by(command) or shows(grammar.say(command, leading), means)
  }
}
