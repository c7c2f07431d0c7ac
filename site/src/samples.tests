// Values that several files of tests share.
import ./commands { Description }
import ./dishes { Color, Dish, Guest, Table, Vessel }
import ./grammar { Grammar, Tile }
import ./language { all_tiles }
import ./narration { gloss }

// The Fox has no room for more, the Hare has nothing, and there's only one jug.
pub fn sample_table() -> Table {
  Table([
    Dish { vessel: :cup, color: :red, guest: :fox, is_full: true },
    Dish { vessel: :cup, color: :blue, guest: :fox },
    Dish { vessel: :bowl, color: :red, guest: :fox },
    Dish { vessel: :cup, color: :yellow, guest: :bear },
    Dish { vessel: :bowl, color: :blue, guest: :owl, is_full: true },
    Dish { vessel: :jug, color: :yellow, guest: :owl, is_full: true },
  ])
}

// The red cups are twins. The Fox has the full one, and the Bear has the empty one.
pub fn twins_table() -> Table {
  Table(
    [
      Dish { vessel: :cup, color: :red, guest: :fox, is_full: true },
      Dish { vessel: :bowl, color: :blue, guest: :fox },
      Dish { vessel: :cup, color: :red, guest: :bear },
      Dish { vessel: :cup, color: :yellow, guest: :owl },
      Dish { vessel: :bowl, color: :yellow, guest: :owl, is_full: true },
      Dish { vessel: :jug, color: :blue, guest: :hare, is_full: true },
    ],
    allows_twins: true,
  )
}

pub fn the(color: Color, vessel: Vessel) -> Description {
  Description { vessel, qualifier: :color(color) }
}

pub fn just(vessel: Vessel) -> Description { Description { vessel } }

pub fn owned(guest: Guest, vessel: Vessel) -> Description {
  Description { vessel, qualifier: :owner(guest) }
}

// It goes as English does, apart from its endings.
pub fn plain_grammar() -> Grammar {
  Grammar { verb_place: :first, is_color_first: true, do_colors_agree: false }
}

// It has all that a feast's can: colors that agree, two families and owners.
pub fn feast_grammar() -> Grammar {
  Grammar {
    verb_place: :last,
    is_color_first: true,
    do_colors_agree: true,
    second_family: [:vessel(:bowl), :guest(:owl)],
    owner_place: :before,
  }
}

// Reads tiles by their meanings, where a 2 marks an ending of the second family.
pub fn tiles(meanings: Str) -> List<Tile> {
  meanings.words().list().map(word => {
    all_tiles.first_where(
      tile => word == "{gloss(tile)}{if tile == tile.gist() { "" } else { "2" }}"
    ) else panic("no tile means that")
  })
}
