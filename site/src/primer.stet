// The interpreter's account of a grammar, in English.
import ./grammar { Family, Role, Tile, VerbPlace }
import ./language { Language, all_tiles }
import ./narration { gloss, listed }

table verb_rule(place: VerbPlace) -> Str {
  :first  => "The verb comes first."
  :middle => "The verb goes between the two phrases."
  :last   => "The verb comes last."
}

pub fn primer(language: Language) -> List<Text> {
  grammar = language.grammar
  side = if grammar.is_color_first { "before" } else { "after" }
  marking = if grammar.do_colors_agree {
    "each takes the ending"
  } else {
    "one ending follows the pair"
  }

  order: List<Text> = [
    "{verb_rule(grammar.verb_place)} Either phrase may lead.",
    "A color goes {side} its noun, and {marking}.",
  ]
  if grammar.second_family.is_empty() {
    return order + ["The endings are {endings(language, :first)}."]
  }

  order + Family.all.map(family => "{members(language, family)} take {endings(language, family)}.")
}

fn endings(language: Language, family: Family) -> Text {
  what = language.syllable(:ending(:what, family))
  goal = language.syllable(:ending(:goal, family))
  "“{what}” for what goes, and “{goal}” for where it goes"
}

fn members(language: Language, family: Family) -> Text {
  nouns = all_tiles.filter(tile => tile is :vessel(_) | :guest(_))
  "The {listed(nouns.filter(noun => language.grammar.family(noun) == family).map(noun => gloss(noun)))}"
}
