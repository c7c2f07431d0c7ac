import ./round { Round }

fn feasts(count: Int) -> List<Round> { List.filled_by(count, seed => Round(:feast, seed)) }

test "he obeys a remark with an owner, and one with full or empty" (seed: Int) {
  obeyed = Round(:feast, seed).remarks
    .filter(remark => remark.exchange.response is :does(_))
    .flat_map(remark => remark.exchange.sentence)
  expect obeyed.has(:possessive) and obeyed.any(tile => tile is :fullness(_))
}

test "the requests are a bring, a swap and a pour, and come in every order" {
  set_time_limit(2m)
  var orders = Set<List<Tile>>()
  for round in feasts(60) {
    verbs = round.requests.flat_map(request => request.solution.filter(tile => tile is :verb(_)))
    expect verbs.size == 3 and Set.of(verbs).size == 3
    orders.add(verbs)
  }

  expect orders.size == 6
}

test "owners go on either side, whichever side colors go" {
  set_time_limit(2m)
  grammars = feasts(30).map(round => round.language.grammar)
  expect Set.of(grammars.map(grammar => (grammar.is_color_first, grammar.owner_place))).size == 4
  expect grammars.all(grammar => grammar.do_colors_agree and not grammar.second_family.is_empty())
}

test "of all the language's sentences, one request takes an owner and another takes full or empty" {
  set_time_limit(2m)
  round = Round(:feast, each(0..10))
  grammar = round.language.grammar
  sentences = grammar.commands().map(command => grammar.say(command, :goal))
  answers = round.requests.map(request => {
    sentences.filter(
      sentence => hear(grammar, request.laid, sentence).after.looks_like(request.wanted)
    )
  })

  takes_owner = answers.map(right => right.all(sentence => sentence.has(:possessive)))
  takes_fullness =
    answers.map(right => right.all(sentence => sentence.any(tile => tile is :fullness(_))))
  expect answers.all(right => not right.is_empty())
  expect [(0, 1), (0, 2), (1, 0), (1, 2), (2, 0), (2, 1)].any(
    ((i, j)) => takes_owner[i] and takes_fullness[j]
  )
}
