// Drawing by a round's seed. Each draw moves the generator on, so to add, drop or reorder one
// changes the round that a seed names.
import random { Rng }

pub fn pick<T: Copy>(options: [T], edit rng: Rng) -> T {
  claim options.has(result)

  if options.is_empty() { panic("there's nothing to pick from") }
  options[rng.below(options.size)]
}
