import random
import ./laying { lay_table, lay_twins }

test "unless a twin is named, asking by color is the first of the ways to ask" (
  verb: Verb,
  has_twins: Bool,
  seed: Int,
) {
  var rng = random.new(seed)
  laid = if has_twins { lay_twins(edit rng) } else { lay_table(edit rng) }
  for deed in possible_deeds(verb, laid) {
    names_a_twin = deed.dishes().any(i => laid.is_twin(laid.dishes[i]))
    expect (ways_to_ask(deed, laid).first() == ask_by_color(deed, laid)) == not names_a_twin
  }
}
