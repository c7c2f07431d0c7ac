import ./samples { feast_grammar, just, owned, plain_grammar, the, tiles }

const what = Tile.ending(:what, :first)
const goal = Tile.ending(:goal, :first)

fn red_cup_to_fox() -> List<Tile> {
  [:verb(:bring), :color(:red), :vessel(:cup), what, :guest(:fox), goal]
}

test "a plain grammar puts the verb first, and one ending after each phrase" {
  expect plain_grammar().say(:bring(the(:red, :cup), :fox), :what) == red_cup_to_fox()
  expect plain_grammar().understand(red_cup_to_fox()) == some(:bring(the(:red, :cup), :fox))
}

test "a color that follows its noun carries the phrase's ending" {
  grammar = Grammar { verb_place: :middle, is_color_first: false, do_colors_agree: false }
  expect grammar.say(:swap(the(:blue, :bowl), just(:jug)), :goal)
    == [:vessel(:jug), goal, :verb(:swap), :vessel(:bowl), :color(:blue), what]
}

test "a color that agrees takes the ending of its noun's family" {
  grammar = Grammar {
    verb_place: :last,
    is_color_first: true,
    do_colors_agree: true,
    second_family: [:vessel(:jug)],
  }

  other_goal = Tile.ending(:goal, :second)
  from: List<Tile> = [:color(:red), what, :vessel(:cup), what]
  into: List<Tile> = [:color(:red), other_goal, :vessel(:jug), other_goal]
  expect grammar.say(:pour(the(:red, :cup), the(:red, :jug)), :what)
    == from + into + [Tile.verb(:pour)]
}

test "the endings say which way to pour, whichever phrase comes first" {
  grammar = plain_grammar()
  expect grammar.understand([:verb(:pour), :vessel(:cup), what, :vessel(:jug), goal])
    == some(:pour(just(:cup), just(:jug)))
  expect grammar.understand([:verb(:pour), :vessel(:cup), goal, :vessel(:jug), what])
    == some(:pour(just(:jug), just(:cup)))
}

test "a sentence with a slip in it means nothing, and is followed up to the slip" {
  slips: List<(List<Tile>, Int)> = [
    ([], 0),
    (red_cup_to_fox().reversed(), 0),
    ([:verb(:bring), :vessel(:cup), :color(:red), what, :guest(:fox), goal], 2),
    ([:verb(:bring), :vessel(:cup), what, :guest(:fox), what], 4),
    ([:verb(:pour), :vessel(:cup), what, :guest(:fox), goal], 3),
    ([:verb(:bring), :vessel(:cup), what], 3),
    (red_cup_to_fox() + [goal], 6),
  ]
  for (sentence, followed) in slips {
    expect plain_grammar().understand(sentence) is none
    expect plain_grammar().follows(sentence) == followed
  }
}

test "a vessel takes one qualifier, and full takes the vessel's ending" {
  expect feast_grammar().follows(tiles("Fox -’s red -what cup -what Hare -where bring")) == 2
  expect feast_grammar().follows(tiles("full -what bowl -what2 Hare -where bring")) == 2
  expect Grammar { ..feast_grammar(), is_color_first: false }.understand(
    tiles("bowl -what2 full -what2 Hare -where bring")
  ) == some(:bring(Description { vessel: :bowl, qualifier: :fullness(:full) }, :hare))
}

test "an owner goes before the vessel or after its ending, whichever side colors go" {
  (ahead, behind) =
    (tiles("Bear -’s cup -what Hare -where bring"), tiles("cup -what Bear -’s Hare -where bring"))
  command = Command.bring(owned(:bear, :cup), :hare)
  before = Grammar { ..feast_grammar(), is_color_first: each(true, false) }
  after = Grammar { ..before, owner_place: :after }
  expect before.understand(ahead) == command and after.understand(behind) == command
  expect before.understand(behind) is none and before.follows(behind) == 4
  expect after.understand(ahead) is none and after.follows(ahead) == 1
}

test "one owner's ending serves both families" {
  expect feast_grammar().say(:pour(owned(:owl, :cup), owned(:fox, :bowl)), :what)
    == tiles("Owl -’s cup -what Fox -’s bowl -where2 pour")
}

test "in a language without owners, a guest never begins a dish's phrase" {
  expect plain_grammar().follows(tiles("swap cup -what Bear")) == 3
  expect plain_grammar().understand(tiles("bring Bear -’s cup -what Hare -where")) is none
}

expect plain_grammar().commands().size * Role.all.size == 672
expect feast_grammar().commands().size * Role.all.size == 3840
