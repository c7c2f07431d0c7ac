// The interpreter's account of a grammar, in English.
import ./grammar { Family, OwnerPlace, Role, Tile, VerbPlace }
import ./language { Language, all_tiles }
import ./narration { gloss, join_with_and }

table verb_rule(place: VerbPlace) -> Str {
  :first  => "The verb comes first."
  :middle => "The verb goes between the two phrases."
  :last   => "The verb comes last."
}

table owner_rule(place: OwnerPlace) -> Str {
  :before => "Owners go before the vessel."
  :after  => "Owners go after the vessel’s ending."
}

pub fn primer(language: Language) -> List<Text> {
  grammar = language.grammar
  side = if grammar.is_color_first { "before" } else { "after" }
  marking = if grammar.do_colors_agree {
    "each takes the ending"
  } else {
    "one ending follows the pair"
  }

  order: List<Text> = [
    "{verb_rule(grammar.verb_place)} Either phrase may lead.",
    "A color goes {side} its noun, and {marking}.",
  ]
  if grammar.second_family.is_empty() {
    return order + ["The endings are {endings(language, :first)}."]
  }

  families =
    Family.all.map(family => "{members(language, family)} take {endings(language, family)}.")
  order + families + feast_rules(language)
}

fn feast_rules(language: Language) -> List<Text> {
  place = language.grammar.owner_place else return []
  [
    "Full and empty stand where colors do, and take the vessel’s ending.",
    "An owner is any guest followed by “{language.syllable(:possessive)}”, and means a dish in front of that guest. {owner_rule(place)}",
    "A vessel takes a color, full, empty or an owner, but never two of them.",
  ]
}

fn endings(language: Language, family: Family) -> Text {
  what = language.syllable(:ending(:what, family))
  goal = language.syllable(:ending(:goal, family))
  "“{what}” for what goes, and “{goal}” for where it goes"
}

fn members(language: Language, family: Family) -> Text {
  nouns = all_tiles.filter(tile => tile is :vessel(_) | :guest(_))
  "The {join_with_and(nouns.filter(noun => language.grammar.family(noun) == family).map(noun => gloss(noun)))}"
}
