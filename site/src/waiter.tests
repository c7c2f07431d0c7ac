import ./samples { just, plain_grammar, sample_table, the }

fn response_to(command: Command) -> Response {
  hear(plain_grammar(), sample_table(), plain_grammar().say(command, :what)).response
}

test "he does as he's told" {
  expect response_to(:bring(the(:blue, :cup), :hare)) == :does(:bring(1, :hare))
  expect response_to(:swap(the(:red, :bowl), the(:blue, :bowl))) == :does(:swap(2, 4))
  expect response_to(:pour(the(:blue, :bowl), the(:red, :bowl))) == :does(:pour(4, 2))
}

test "a dish that's the only one of its kind needs no color" {
  expect response_to(:bring(just(:jug), :bear)) == :does(:bring(5, :bear))
}

test "he points to every dish that a vague description fits" {
  expect response_to(:bring(just(:cup), :hare)) == :points([0, 1, 3])
  expect response_to(:pour(just(:jug), just(:bowl))) == :points([2, 4])
  expect response_to(:swap(just(:bowl), just(:cup))) == :points([0, 1, 2, 3, 4])
}

test "he points even if only one of the dishes could be poured, or the other dish is missing" {
  expect response_to(:pour(just(:bowl), the(:blue, :cup))) == :points([2, 4])
  expect response_to(:swap(the(:red, :jug), just(:bowl))) == :points([2, 4])
}

test "he can't find a dish that isn't there" {
  (jug, bowl) = (the(:red, :jug), the(:yellow, :bowl))
  expect response_to(:bring(jug, :hare)) == :finds_nothing([jug])
  expect response_to(:pour(just(:jug), bowl)) == :finds_nothing([bowl])
  expect response_to(:swap(jug, jug)) == :finds_nothing([jug])
  expect response_to(:swap(bowl, jug)) == :finds_nothing([bowl, jug])
}

test "he shows what's in the way" {
  expect response_to(:bring(just(:jug), :fox)) == :balks(:bring(5, :fox), :no_room)
}

test "he shows how far he followed a sentence that isn't one" {
  exchange = hear(plain_grammar(), sample_table(), [:verb(:swap), :color(:red), :color(:blue)])
  expect exchange.response == :is_puzzled(2)
  expect exchange.after == sample_table()
}
