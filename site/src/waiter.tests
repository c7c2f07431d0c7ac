import ./narration { narrate }
import ./samples { feast_grammar, just, plain_grammar, sample_table, the, tiles, twins_table }

fn response_to(command: Command) -> Response {
  hear(plain_grammar(), sample_table(), plain_grammar().say(command, :what)).response
}

test "he does as he's told" {
  expect response_to(:bring(the(:blue, :cup), :hare)) == :does(:bring(1, :hare))
  expect response_to(:swap(the(:red, :bowl), the(:blue, :bowl))) == :does(:swap(2, 4))
  expect response_to(:pour(the(:blue, :bowl), the(:red, :bowl))) == :does(:pour(4, 2))
}

test "a dish that's the only one of its kind needs no color" {
  expect response_to(:bring(just(:jug), :bear)) == :does(:bring(5, :bear))
}

test "he points to every dish that a vague description fits" {
  expect response_to(:bring(just(:cup), :hare)) == :points([0, 1, 3])
  expect response_to(:pour(just(:jug), just(:bowl))) == :points([2, 4])
  expect response_to(:swap(just(:bowl), just(:cup))) == :points([0, 1, 2, 3, 4])
}

test "he points even if only one of the dishes could be poured, or the other dish is missing" {
  expect response_to(:pour(just(:bowl), the(:blue, :cup))) == :points([2, 4])
  expect response_to(:swap(the(:red, :jug), just(:bowl))) == :points([2, 4])
}

test "he can't find a dish that isn't there" {
  (jug, bowl) = (the(:red, :jug), the(:yellow, :bowl))
  expect response_to(:bring(jug, :hare)) == :finds_nothing([jug])
  expect response_to(:pour(just(:jug), bowl)) == :finds_nothing([bowl])
  expect response_to(:swap(jug, jug)) == :finds_nothing([jug])
  expect response_to(:swap(bowl, jug)) == :finds_nothing([bowl, jug])
}

test "he shows what's in the way" {
  expect response_to(:bring(just(:jug), :fox)) == :balks(:bring(5, :fox), :no_room)
}

test "he shows how far he followed a sentence that isn't one" {
  exchange = hear(plain_grammar(), sample_table(), [:verb(:swap), :color(:red), :color(:blue)])
  expect exchange.response == :is_puzzled(2)
  expect exchange.after == sample_table()
}

// What he makes of a table with twins, from the sentence to the caption.

fn told(meanings: Str) -> Text {
  narrate(hear(feast_grammar(), twins_table(), tiles(meanings)))
}

// Says the sentences one after another, and gives each caption.
fn told_in_turn(sentences: [Text]) -> List<Text> {
  var laid = twins_table(), captions = List<Text>()
  for meanings in sentences {
    exchange = hear(feast_grammar(), laid, tiles(meanings))
    captions.push(narrate(exchange))
    laid = exchange.after
  }

  captions
}

test "a color doesn't single a twin out, but an owner or its tea may" {
  both = "He points to the Fox’s red cup and the Bear’s red cup, and moves nothing."
  expect told("red -what cup -what Hare -where bring") == both
  expect told("Bear -’s cup -what Hare -where bring") == "He brings the Bear’s red cup to the Hare."
  expect told("full -what cup -what Owl -where2 bring") == "He brings the Fox’s red cup to the Owl."
  expect told("empty -what cup -what Hare -where bring")
    == "He points to the Bear’s red cup and the yellow cup, and moves nothing."
  expect told("Bear -’s jug -what Hare -where bring")
    == "He looks for the Bear’s jug, and finds none."
  expect told("Bear -’s jug -what red -where cup -where pour") == both
  expect told("Hare -’s cup -where empty -what jug -what swap")
    == "He looks for the empty jug and the Hare’s cup, and finds neither."
}

test "a language that puts owners after gets the same done" {
  grammar = Grammar { ..feast_grammar(), owner_place: :after }
  expect narrate(hear(grammar, twins_table(), tiles("cup -what Bear -’s Hare -where bring")))
    == "He brings the Bear’s red cup to the Hare."
}

test "an owner goes by the moment, and twins that stand together are told apart by their tea" {
  expect told_in_turn([
    "Bear -’s cup -what Fox -where bring",
    "Fox -’s cup -what Hare -where bring",
    "full -what cup -what Hare -where bring",
  ])
    == [
      "He brings the Bear’s red cup to the Fox.",
      "He points to the full red cup and the empty red cup, and moves nothing.",
      "He brings the full red cup to the Hare.",
    ]
}

test "twins that are equally full aren't worth swapping, and once together can't be told apart" {
  expect told_in_turn([
    "jug -what Bear -’s cup -where pour",
    "Fox -’s cup -what Bear -’s cup -where swap",
    "Bear -’s cup -what Fox -where bring",
    "full -what cup -what Hare -where bring",
  ])
    == [
      "He pours the blue jug into the Bear’s red cup.",
      "He would swap the Fox’s red cup with the Bear’s red cup, but that would change nothing.",
      "He brings the Bear’s red cup to the Fox.",
      "He points to both red cups, and moves nothing.",
    ]
}

test "pouring one twin into the other comes to the same as swapping them" {
  wanted = twins_table().after(:pour(0, 2))
  (meanings, is_right) = each(
    ("Fox -’s cup -what Bear -’s cup -where pour", true),
    ("Fox -’s cup -what Bear -’s cup -where swap", true),
    ("jug -what Bear -’s cup -where pour", false),
  )
  expect hear(feast_grammar(), twins_table(), tiles(meanings)).after.looks_like(wanted) == is_right
}
