import ./samples { just, plain_grammar, the }

const what = Tile.ending(:what, :first)
const goal = Tile.ending(:goal, :first)

fn red_cup_to_fox() -> List<Tile> {
  [:verb(:bring), :color(:red), :vessel(:cup), what, :guest(:fox), goal]
}

test "a plain grammar puts the verb first, and one ending after each phrase" {
  expect plain_grammar().say(:bring(the(:red, :cup), :fox), :what) == red_cup_to_fox()
  expect plain_grammar().understand(red_cup_to_fox()) == some(:bring(the(:red, :cup), :fox))
}

test "a color that follows its noun carries the phrase's ending" {
  grammar = Grammar { verb_place: :middle, is_color_first: false, do_colors_agree: false }
  expect grammar.say(:swap(the(:blue, :bowl), just(:jug)), :goal)
    == [:vessel(:jug), goal, :verb(:swap), :vessel(:bowl), :color(:blue), what]
}

test "a color that agrees takes the ending of its noun's family" {
  grammar = Grammar {
    verb_place: :last,
    is_color_first: true,
    do_colors_agree: true,
    second_family: [:vessel(:jug)],
  }

  other_goal = Tile.ending(:goal, :second)
  from: List<Tile> = [:color(:red), what, :vessel(:cup), what]
  into: List<Tile> = [:color(:red), other_goal, :vessel(:jug), other_goal]
  expect grammar.say(:pour(the(:red, :cup), the(:red, :jug)), :what)
    == from + into + [Tile.verb(:pour)]
}

test "the endings say which way to pour, whichever phrase comes first" {
  grammar = plain_grammar()
  expect grammar.understand([:verb(:pour), :vessel(:cup), what, :vessel(:jug), goal])
    == some(:pour(just(:cup), just(:jug)))
  expect grammar.understand([:verb(:pour), :vessel(:cup), goal, :vessel(:jug), what])
    == some(:pour(just(:jug), just(:cup)))
}

test "a sentence with a slip in it means nothing, and is followed up to the slip" {
  slips: List<(List<Tile>, Int)> = [
    ([], 0),
    (red_cup_to_fox().reversed(), 0),
    ([:verb(:bring), :vessel(:cup), :color(:red), what, :guest(:fox), goal], 2),
    ([:verb(:bring), :vessel(:cup), what, :guest(:fox), what], 4),
    ([:verb(:pour), :vessel(:cup), what, :guest(:fox), goal], 3),
    ([:verb(:bring), :vessel(:cup), what], 3),
    (red_cup_to_fox() + [goal], 6),
  ]
  for (sentence, followed) in slips {
    expect plain_grammar().understand(sentence) is none
    expect plain_grammar().follows(sentence) == followed
  }
}

expect all_commands().size * Role.all.size == 672
