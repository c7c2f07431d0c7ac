import ./meal { Meal }
import ./samples { invented, owned, the }

test "the primer agrees with a sentence of its language" (meal: Meal, seed: Int) {
  language = invented(meal, seed)
  rules = primer(language).join(" ")
  sentence = language.grammar.say(:bring(the(:red, :cup), :owl), :what)
  expect rules.contains("verb comes first") == (sentence.first() == some(:verb(:bring)))
  expect rules.contains("verb comes last") == (sentence.last() == some(:verb(:bring)))
  expect rules.contains("before its noun")
    == (place_of(:color(:red), sentence) < place_of(:vessel(:cup), sentence))
  expect rules.contains("each takes the ending") == (sentence.size == 7)

  owl_ending = language.syllable(sentence[place_of(:guest(:owl), sentence) + 1])
  rule =
    primer(language).last_where(line => meal is :supper | :dinner or line.contains("Owl")) else ""
  expect rule.contains("“{owl_ending}” for where it goes")
}

test "a feast's primer says where owners go, and no other mentions them" (meal: Meal, seed: Int) {
  language = invented(meal, seed)
  rules = primer(language).join(" ")
  sentence = language.grammar.say(:bring(owned(:fox, :cup), :owl), :what)
  is_before = place_of(:possessive, sentence) < place_of(:vessel(:cup), sentence)
  expect rules.contains("Owners go before") == (meal == :feast and is_before)
  expect rules.contains("Owners go after") == (meal == :feast and not is_before)
  expect rules.contains("followed by “{language.syllable(:possessive)}”") == (meal == :feast)
}

fn place_of(tile: Tile, sentence: [Tile]) -> Int {
  sentence.find(tile) else panic("it isn't there")
}
