const supper = Invitation { meal: :supper, seed: 1 }
const dinner = Invitation { meal: :dinner, seed: 1 }
const feast = Invitation { meal: :feast, seed: 1 }

fn speak_at(edit book: Guestbook, invitation: Invitation) {
  book.sit_down(invitation)
  expect book.play(invitation, :speak([:color(:red)]))
}

fn three_tables() -> Guestbook {
  var book = Guestbook(none)
  for invitation in [supper, dinner, feast] { speak_at(edit book, invitation) }
  book
}

fn kept_at(book: Guestbook, invitation: Invitation) -> Evening {
  book.kept.get(invitation) else panic("it isn't kept")
}

fn listed(listing: Listing, book: Guestbook) -> List<Invitation> {
  listing.rows(book).map(row => row.invitation)
}

test "a removed table leaves the others in order, and can be put back" {
  book = three_tables()
  var listing = Listing()
  expect listing.remove(book, kept_at(book, dinner)) and listed(listing, book) == [feast, supper]
  listing.put_back(dinner)
  expect listed(listing, book) == [feast, dinner, supper]
}

test "the table that the player is sitting at can't be removed" {
  book = three_tables()
  var listing = Listing()
  expect not listing.remove(book, kept_at(book, feast))
  expect listed(listing, book) == [feast, dinner, supper]
}

test "a table that has been played at since the question isn't removed" {
  var book = three_tables(), listing = Listing()
  asked_about = kept_at(book, supper)
  for invitation in [supper, feast] { speak_at(edit book, invitation) }
  expect not listing.remove(book, asked_about) and listed(listing, book) == [feast, supper, dinner]
}
