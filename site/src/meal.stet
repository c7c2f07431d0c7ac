// The four levels of difficulty, and all that sets their rounds apart.
import json { Json }

// A meal's place in this table is mixed into its seeds, so a new one goes at the end.
pub table Meal | title: Str      | experiments: Size {
  supper       | "Supper"        | 6
  dinner       | "Dinner"        | 8
  banquet      | "State banquet" | 10
  feast        | "Royal feast"   | 12
}

pub Meal is Json

// A kind of remark that the player overhears. `:bring_again` sends the last dish on to another
// guest, so it differs from the remark before it by one tile.
pub type Cue = bring | bring_again | swap | pour | vague | swap_by_owner | pour_by_fullness

// What goes into a meal's rounds. The code that makes a round asks this, and never the meal's name.
pub data Recipe {
  cues: List<Cue>,
  // The guests lead with either phrase, so only the endings can be trusted. Otherwise the same
  // phrase leads in every remark.
  do_phrases_vary: Bool = false,
  // A color takes an ending, as its vessel does.
  do_colors_agree: Bool = false,
  // The nouns fall into two families, each with its own pair of endings.
  has_two_families: Bool = false,
  // Each table has two dishes of one vessel and color. To tell them apart, the language has three
  // more tiles, for an owner, full and empty, and some requests can't be met without those.
  has_twins: Bool = false,
}

pub fn Meal.recipe(self) -> Recipe {
  match self {
    :supper => Recipe { cues: [:bring, :bring_again, :vague, :swap, :pour] }
    :dinner => Recipe {
      cues: [:bring, :vague, :pour],
      do_phrases_vary: true,
      do_colors_agree: true,
    }
    :banquet => Recipe {
      cues: [:bring, :vague, :swap, :pour],
      do_phrases_vary: true,
      do_colors_agree: true,
      has_two_families: true,
    }
    :feast => Recipe {
      cues: [:bring, :vague, :swap_by_owner, :pour_by_fullness],
      do_phrases_vary: true,
      do_colors_agree: true,
      has_two_families: true,
      has_twins: true,
    }
  }
}
