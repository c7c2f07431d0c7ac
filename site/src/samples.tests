// Values that several files of tests share.
import random
import ./commands { Description }
import ./dishes { Color, Dish, Guest, Table, Vessel }
import ./evening { Invitation, Turn }
import ./grammar { Grammar, Tile }
import ./guestbook { Guestbook }
import ./language { Language, all_tiles }
import ./meal { Meal }
import ./narration { gloss }

// The Fox has no room for more, the Hare has nothing, and there's only one jug.
pub fn sample_table() -> Table {
  Table([
    Dish { vessel: :cup, color: :red, guest: :fox, is_full: true },
    Dish { vessel: :cup, color: :blue, guest: :fox },
    Dish { vessel: :bowl, color: :red, guest: :fox },
    Dish { vessel: :cup, color: :yellow, guest: :bear },
    Dish { vessel: :bowl, color: :blue, guest: :owl, is_full: true },
    Dish { vessel: :jug, color: :yellow, guest: :owl, is_full: true },
  ])
}

// The red cups are twins. The Fox has the full one, and the Bear has the empty one.
pub fn twins_table() -> Table {
  Table(
    [
      Dish { vessel: :cup, color: :red, guest: :fox, is_full: true },
      Dish { vessel: :bowl, color: :blue, guest: :fox },
      Dish { vessel: :cup, color: :red, guest: :bear },
      Dish { vessel: :cup, color: :yellow, guest: :owl },
      Dish { vessel: :bowl, color: :yellow, guest: :owl, is_full: true },
      Dish { vessel: :jug, color: :blue, guest: :hare, is_full: true },
    ],
    allows_twins: true,
  )
}

pub fn the(color: Color, vessel: Vessel) -> Description {
  Description { vessel, qualifier: :color(color) }
}

pub fn just(vessel: Vessel) -> Description { Description { vessel } }

pub fn owned(guest: Guest, vessel: Vessel) -> Description {
  Description { vessel, qualifier: :owner(guest) }
}

// It goes as English does, apart from its endings.
pub fn plain_grammar() -> Grammar {
  Grammar { verb_place: :first, is_color_first: true, do_colors_agree: false }
}

// It has all that a feast's can: colors that agree, two families and owners.
pub fn feast_grammar() -> Grammar {
  Grammar {
    verb_place: :last,
    is_color_first: true,
    do_colors_agree: true,
    second_family: [:vessel(:bowl), :guest(:owl)],
    owner_place: :before,
  }
}

pub fn invented(meal: Meal, seed: Int) -> Language {
  var rng = random.new(seed)
  Language.invent(meal.recipe(), edit rng)
}

// Reads tiles by their meanings, where a 2 marks an ending of the second family.
pub fn tiles(meanings: Str) -> List<Tile> {
  meanings.words().list().map(word => {
    all_tiles.first_where(
      tile => word == "{gloss(tile)}{if tile == tile.gist() { "" } else { "2" }}"
    ) else panic("no tile means that")
  })
}

// An evening's turns, in the order that they're taken. The player moves on to the first request,
// if there's an answer to it, and again after each answer, so three answers finish the meal.
pub fn turns_of(
  guesses: [(Tile, Tile)] = [],
  experiments: [List<Tile>] = [],
  answers: [List<Tile>] = [],
) -> List<Turn> {
  var turns = guesses.map(((tile, meaning)) => Turn.note(tile, meaning))
  turns += experiments.map(sentence => Turn.speak(sentence))
  if not answers.is_empty() { turns.push(:move_on) }
  turns + answers.flat_map(sentence => [Turn.speak(sentence), Turn.move_on])
}

// A newcomer's guestbook, once they've sat at each of these tables and taken these turns there.
pub fn guestbook_after(invitations: [Invitation], turns: [Turn]) -> Guestbook {
  var book = Guestbook(none)
  for invitation in invitations {
    book.sit_down(invitation)
    for turn in turns { expect book.play(invitation, turn) }
  }

  book
}
