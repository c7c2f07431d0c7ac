// Invents a language: its grammar, its syllables and its name.
import random { Rng }
import ./dishes { Color, Guest, Vessel }
import ./grammar { Family, Grammar, OwnerPlace, Role, Tile, VerbPlace }
import ./meal { Recipe }

// A language takes all its syllables from one accent, which gives it a sound of its own. Only a
// meal with twins needs the rare ones, and shuffling them in at another would change its rounds.
data Accent { common: Text, rare: Text = "" }

const accents: List<Accent> = [
  Accent { common: "ka lu mi mo pe ru su ti vo wa ye zu ha fi ge bo da nu ki le" },
  Accent {
    common: "dro vek zul kra mov tesh bri gan osk pel sko yev nur ish lod fra zim ket",
    rare: "stav grel",
  },
  Accent {
    common: "ael wyn lir sho fae nim oru thi vel eth mae rho ula syl ven dai quo ith",
    rare: "nae isil",
  },
  Accent {
    common: "bok tam gul pim zeb nok dak wum fip lom yub kel mub ruk sib jom teg vop",
    rare: "hup zog",
  },
  Accent {
    common: "xa tli qua zol ix mek cho pok ul teo nah kin wi ots hua lak yo sem",
    rare: "tza mol",
  },
]

fn Accent.syllables(self) -> List<Str> { @common.words().list() + @rare.words().list() }

// Every tile that any language has.
pub const all_tiles: List<Tile> = [
  :verb(:bring), :verb(:swap), :verb(:pour),
  :vessel(:cup), :vessel(:bowl), :vessel(:jug),
  :color(:red), :color(:blue), :color(:yellow),
  :guest(:fox), :guest(:bear), :guest(:owl), :guest(:hare),
  :ending(:what, :first), :ending(:goal, :first), :ending(:what, :second), :ending(:goal, :second),
  :possessive, :fullness(:full), :fullness(:empty),
]

pub type Language {
  pub readonly name: Text,
  pub readonly grammar: Grammar,
  // These line up with `all_tiles`.
  syllables: List<Text>,
}
  claim @syllables.size == all_tiles.size
  claim @syllables.all_distinct(syllable => syllable)

pub fn Language.syllable(self, tile: Tile) -> Str {
  @syllables[all_tiles.find(tile) else panic("all_tiles lacks a tile")]
}

// The player can tell any two tiles apart.
pub proof fn sounds_differ(language: Language, a: Tile, b: Tile) {
  claim (language.syllable(a) == language.syllable(b)) == (a == b)
}

// The tiles that the player is given. They're in alphabetical order, which gives nothing away.
pub fn Language.rack(self) -> List<Tile> {
  claim every tile: Tile { result.has(tile) == @grammar.has_tile(tile) }

  var tiles = all_tiles.filter(tile => @grammar.has_tile(tile))
  prove every tile: Tile { all_tiles.has(tile) }
  prove every tile: Tile { tiles.has(tile) == @grammar.has_tile(tile) }
  tiles.sort_by(tile => @syllable(tile))
  tiles
}

pub fn Language.invent(recipe: Recipe, edit rng: Rng) -> Language {
  accent = accents[rng.below(accents.size)]
  var stock = if recipe.has_twins { accent.syllables() } else { accent.common.words().list() }
  rng.shuffle(edit stock)

  var syllables = List<Text>()
  for syllable in stock + accent.syllables() {
    if syllables.size < all_tiles.size and not syllables.has(syllable) { syllables.push(syllable) }
  }

  if syllables.size < all_tiles.size { panic("an accent has too few syllables") }
  name = name_from(rng.sample(stock, 2).join(""))
  Language { name, grammar: invent_grammar(recipe, edit rng), syllables }
}

fn name_from(sounds: Str) -> Text {
  suffix = if sounds.bytes.last() is some('a' | 'e' | 'i' | 'o' | 'u') { "nese" } else { "ian" }
  "{sounds[..1].upper_ascii()}{sounds[1..]}{suffix}"
}

fn invent_grammar(recipe: Recipe, edit rng: Rng) -> Grammar {
  verb_place = VerbPlace.all[rng.below(VerbPlace.all.size)]
  is_color_first = rng.below(2) == 0
  Grammar {
    verb_place,
    is_color_first,
    do_colors_agree: recipe.do_colors_agree,
    second_family: if recipe.has_two_families { some_nouns(edit rng) } else { [] },
    owner_place: if recipe.has_twins {
      some(OwnerPlace.all[rng.below(OwnerPlace.all.size)])
    } else {
      none
    },
  }
}

// Each family gets at least one vessel and one guest.
fn some_nouns(edit rng: Rng) -> List<Tile> {
  (vessel_count, guest_count) = (1 + rng.below(2), 1 + rng.below(2))
  vessels = rng.sample(Vessel.all, vessel_count).map(vessel => Tile.vessel(vessel))
  vessels + rng.sample(Guest.all, guest_count).map(guest => Tile.guest(guest))
}
