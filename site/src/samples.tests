// Values that several files of tests share.
import ./dishes { Dish, Table }

// The Fox has no room for more, the Hare has nothing, and there's only one jug.
pub fn sample_table() -> Table {
  Table([
    Dish { vessel: :cup, color: :red, guest: :fox, is_full: true },
    Dish { vessel: :cup, color: :blue, guest: :fox },
    Dish { vessel: :bowl, color: :red, guest: :fox },
    Dish { vessel: :cup, color: :yellow, guest: :bear },
    Dish { vessel: :bowl, color: :blue, guest: :owl, is_full: true },
    Dish { vessel: :jug, color: :yellow, guest: :owl, is_full: true },
  ])
}
