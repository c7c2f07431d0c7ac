import ./meal { Meal }
import ./round { Round }

test "no request is met by repeating a remark" {
  set_time_limit(2m)
  for meal in Meal.all {
    for seed in 0..100 {
      round = Round(meal, seed)
      for request in round.requests {
        for remark in round.remarks {
          repeated = hear(round.language.grammar, request.laid, remark.exchange.sentence)
          expect not repeated.after.looks_like(request.wanted)
        }
      }
    }
  }
}

test "a feast's requests are a bring, a swap and a pour, and come in every order" {
  set_time_limit(2m)
  var orders = Set<List<Tile>>()
  for seed in 0..60 {
    requests = Round(:feast, seed).requests
    verbs = requests.flat_map(request => request.solution.filter(tile => tile is :verb(_)))
    expect verbs.size == 3 and Set.of(verbs).size == 3
    orders.add(verbs)
  }

  expect orders.size == 6
}

test "of all a feast's sentences, one request takes an owner and another takes full or empty" {
  set_time_limit(2m)
  round = Round(:feast, each(0..10))
  grammar = round.language.grammar
  sentences = grammar.commands().map(command => grammar.say(command, :goal))
  answers = round.requests.map(request => {
    sentences.filter(
      sentence => hear(grammar, request.laid, sentence).after.looks_like(request.wanted)
    )
  })

  takes_owner = answers.map(right => right.all(sentence => sentence.has(:possessive)))
  takes_fullness =
    answers.map(right => right.all(sentence => sentence.any(tile => tile is :fullness(_))))
  expect answers.all(right => not right.is_empty())
  expect [(0, 1), (0, 2), (1, 0), (1, 2), (2, 0), (2, 1)].any(
    ((i, j)) => takes_owner[i] and takes_fullness[j]
  )
}
