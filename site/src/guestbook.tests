const supper = Invitation { meal: :supper, seed: 1 }
const dinner = Invitation { meal: :dinner, seed: 1 }

fn at_supper() -> Guestbook {
  var book = Guestbook(none)
  book.sit_down(supper)
  book
}

test "an evening is kept once the player has spoken, guessed or faced the host" {
  (turn, is_kept) = each<(Turn, Bool)>(
    (:speak([:color(:red)]), true),
    (:note(:color(:red), some(:color(:blue))), true),
    (:move_on, true),
    (:speak([]), false),
    (:note(:color(:red), none), false),
  )
  var book = at_supper()
  _ = book.play(supper, turn)
  book.sit_down(dinner)
  expect book.kept.has(supper) == is_kept and not book.kept.has(dinner)
}

test "an evening stays kept when its only guess is rubbed out" {
  var book = at_supper()
  expect book.play(supper, :note(:color(:red), some(:color(:blue))))
  expect book.play(supper, :note(:color(:red), none))
  expect book.kept.get(supper) == Evening(supper)
}

test "an earlier save that's untouched is the current evening, and isn't kept" {
  book = Guestbook(Evening(dinner))
  expect book.current() == Evening(dinner) and book.kept.size == 0
}
