// The lobby's list of kept evenings, "Your tables", and taking a table off it.
import test_tabs { BrowserTab, becomes_true, css, open_tab }
import ./guestbook { Guestbook }
import ./listing { Listing }
import ./playing {
  after_a_tile_at, answer, choose, compose, face_the_host, go_to, note, on_rail, remove_table,
  reopen_lobby, say, say_yes, sit_down, table_rows, with_finished_banquets,
}
import ./samples { guestbook_after, tiles, turns_of }

with test_tabs

const feast = "Brigrelian royal feast 11 experiments left"
const dinner = "Faeulanese dinner 7 experiments left"
const supper = "Tammubian supper 5 experiments left"

test "there's no list until an evening is kept" {
  tab = open_tab("/")
  expect not tab.is_visible("Your tables")
  go_to(tab, "supper-1")
  tab.click("New language")
  expect not tab.is_visible("Your tables")
  tab.click("Back to my table")
  note(tab, "pim", "cup")
  tab.click("New language")
  expect tab.is_visible("Your tables")
    and table_rows(tab) == ["Tammubian supper 6 experiments left"]
}

test "the table that was last sat at is listed first" {
  tab = sit_down()
  say(tab, "jom pim gul tam nok yub")
  say(tab, "pim")
  go_to(tab, "dinner-2")
  say(tab, "thi")
  go_to(tab, "supper-1")
  tab.click("New language")
  supper_row = "Tammubian supper 4 experiments left"
  expect table_rows(tab) == [supper_row, dinner]
  choose(tab, "Faeulanese")
  expect tab.is_visible("7 experiments left") and not tab.is_visible("Skip")
  tab.click("New language")
  expect table_rows(tab) == [dinner, supper_row]
}

test "a wrong answer stands on coming back, and a finished evening shows its score" {
  tab = sit_down()
  face_the_host(tab)
  say(tab, "wum ruk gul tam nok yub")
  tab.click("Next request")
  say(tab, "pim")
  go_to(tab, "dinner-2")
  tab.click("New language")
  expect table_rows(tab) == ["Tammubian supper Request 2 of 3"]
  choose(tab, "Tammubian")
  expect tab.texts(css(".verdict b")) == ["Wrong."] and tab.count(css(".rack .tile:enabled")) == 0
  tab.click("Next request")
  say(tab, "fip ruk gul mub jom pim yub")
  for label in ["Finish the meal", "New language", "Sit down to dinner", "New language"] {
    tab.click(label)
  }

  expect table_rows(tab) == ["Tammubian supper 2 of 3 requests met"]
  choose(tab, "Tammubian")
  expect tab.texts(css(".report small")) == ["2 of 3 requests met"]
  expect tab.is_visible("A little Tammubian")
}

test "five tables are listed, and a button shows the rest" {
  set_time_limit(2m)
  tab = open_tab("/")
  var rows = List<Text>()
  for seed in 1..=7 {
    go_to(tab, "supper-{seed}")
    say(tab, tab.texts(css(".rack .tile"))[0])
    rows.insert(0, "{Round(:supper, seed).language.name} supper 5 experiments left")
    tab.click("New language")
    expect table_rows(tab) == rows[..min(seed, 5)]
    expect tab.count(css(".tables > button")) == (if seed > 5 { 1 } else { 0 })
  }

  tab.press_in("Show 2 more", "enter")
  expect table_rows(tab) == rows and tab.count(css(".tables > button")) == 0
  tab.press("enter")
  expect tab.is_visible("Overheard in {Round(:supper, 2).language.name}")
}

test "with 200 finished banquets, five are drawn at first, and then all of them" {
  set_time_limit(2m)
  tab = with_finished_banquets(200)
  go_to(tab, "supper-1")
  say(tab, "pim")
  tab.click("New language")
  expect table_rows(tab).size == 5 and table_rows(tab)[0] == "Tammubian supper 5 experiments left"
  tab.click("Show 196 more")
  expect becomes_true(2s, () => table_rows(tab).size == 201)
  expect table_rows(tab)[199] == "Quonimian state banquet 0 of 3 requests met"
  expect tab.count(css(".tables > button")) == 0
}

// Removing a table.

fn three_tables() -> BrowserTab { after_a_tile_at(["supper-1", "dinner-2", "feast-1"]) }

fn second_lobby() -> BrowserTab {
  tab = open_tab("/")
  tab.click("New language")
  tab
}

fn is_on_row(tab: BrowserTab, row: Str) -> Bool { tab.is_focused(css(".tables .plain", text: row)) }

fn languages(tab: BrowserTab) -> Text { tab.texts(css(".tables li b")).join(" ") }

test "it asks first, and a table that's removed is still gone after a reload" {
  tab = three_tables()
  expect tab.texts(css(".tables li:first-child button")) == [feast]
  expect tab.texts(css(".tables .remove")) == ["Remove", "Remove"]
  for uses_escape in [false, true] {
    tab.click("Remove the Faeulanese dinner")
    expect tab.is_visible("Remove the Faeulanese dinner?")
    if uses_escape { tab.press("escape") } else { tab.click("Keep it") }
    expect tab.count(css("dialog")) == 0 and table_rows(tab) == [feast, dinner, supper]
  }

  remove_table(tab, "Faeulanese dinner")
  expect table_rows(tab) == [feast, supper]
  reopen_lobby(tab)
  expect table_rows(tab) == [feast, supper]
}

test "removing a table leaves the seat, the rail and the other tables alone" {
  tab = three_tables()
  tab.click("Back to my table")
  compose(tab, "bri yev")
  tab.click("New language")
  saved = tab.stored(:local, "guestbook-2")
  remove_table(tab, "Tammubian supper")
  expect saved is not none and tab.stored(:local, "guestbook-2") == saved
  tab.click("Back to my table")
  expect on_rail(tab) == "bri yev" and tab.is_visible("11 experiments left")
  tab.click("New language")
  choose(tab, "Faeulanese")
  expect tab.is_visible("7 experiments left") and tab.count(css(".experiments .entry")) == 1
  tab.click("New language")
  expect tab.is_visible("Remove the Brigrelian royal feast")
  expect tab.texts(css(".tables li:first-child button")) == [dinner]
}

fn seven_suppers() -> BrowserTab {
  after_a_tile_at([
    "supper-1", "supper-2", "supper-3", "supper-4", "supper-5", "supper-6", "supper-7",
  ])
}

test "the next row moves up, and the button counts only those that are left" {
  set_time_limit(2m)
  tab = seven_suppers()
  expect languages(tab) == "Rukfipian Yubmubian Oskketian Drozulian Pimnokian"
  expect tab.is_visible("Show 2 more")
  remove_table(tab, "Oskketian supper")
  expect languages(tab) == "Rukfipian Yubmubian Drozulian Pimnokian Pedanese"
  expect tab.is_visible("Show 1 more") and is_on_row(tab, "Drozulian supper 5 experiments left")
  remove_table(tab, "Yubmubian supper")
  expect languages(tab) == "Rukfipian Drozulian Pimnokian Pedanese Tammubian"
  expect tab.count(css(".tables > button")) == 0
}

test "the rest stay shown" {
  set_time_limit(2m)
  tab = seven_suppers()
  tab.click("Show 2 more")
  remove_table(tab, "Oskketian supper")
  expect languages(tab) == "Rukfipian Yubmubian Drozulian Pimnokian Pedanese Tammubian"
}

test "the heading goes with the last row, and the keyboard to the way back" {
  tab = sit_down()
  answer(tab, "pim", "pim", "pim")
  go_to(tab, "dinner-2")
  tab.click("New language")
  expect tab.is_visible("Your tables")
    and table_rows(tab) == ["Tammubian supper 0 of 3 requests met"]
  remove_table(tab, "Tammubian supper")
  expect not tab.is_visible("Your tables") and tab.is_focused("Back to my table")
  tab.press("enter")
  expect tab.is_visible("8 experiments left")
}

test "by the keyboard alone, the player carries on at the row that took its place" {
  tab = three_tables()
  tab.focus(css(".tables .plain", text: dinner))
  for key in ["tab", "enter", "enter"] { tab.press(key) }
  expect table_rows(tab) == [feast, dinner, supper]
    and tab.is_focused("Remove the Faeulanese dinner")
  for key in ["enter", "tab", "enter"] { tab.press(key) }
  expect table_rows(tab) == [feast, supper] and is_on_row(tab, supper)
  tab.press("enter")
  expect tab.is_visible("Overheard in Tammubian") and tab.is_visible("5 experiments left")
}

test "after the bottom row, the keyboard carries on at the one above" {
  tab = three_tables()
  remove_table(tab, "Tammubian supper")
  expect is_on_row(tab, dinner)
}

test "the keyboard goes by where the row was at the yes, and not at the question" {
  tab = after_a_tile_at(["banquet-1", "supper-1", "dinner-2", "supper-2", "feast-1"])
  tab.click("Remove the Faeulanese dinner")
  remove_table(second_lobby(), "Pedanese supper")
  say_yes(tab)
  expect languages(tab) == "Brigrelian Tammubian Quonimian" and is_on_row(tab, supper)
}

test "a yes removes the table that was asked about, though another tab has moved its row" {
  (tab, other) = (three_tables(), second_lobby())
  tab.click("Remove the Tammubian supper")
  remove_table(other, "Faeulanese dinner")
  say_yes(tab)
  expect table_rows(tab) == [feast] and table_rows(other) == [feast]
}

test "removing a table wins nothing back, and its invitation puts it on the list again" {
  tab = three_tables()
  remove_table(tab, "Tammubian supper")
  tab.visit("/?invitation=supper-1")
  expect table_rows(tab) == [feast, dinner]
  tab.click("Return to this table")
  expect tab.is_visible("5 experiments left") and tab.count(css(".experiments .entry")) == 1
  go_to(tab, "feast-1")
  reopen_lobby(tab)
  expect table_rows(tab) == [feast, supper, dinner]
}

test "of two tables with the same name, the one that goes is the one whose button was pressed" {
  tab = after_a_tile_at(["supper-17", "supper-84"])
  tab.click("Back to my table")
  say(tab, tab.texts(css(".rack .tile"))[0])
  go_to(tab, "dinner-2")
  tab.click("New language")
  (upper, lower) = ("Jomdakian supper 4 experiments left", "Jomdakian supper 5 experiments left")
  expect table_rows(tab) == [upper, lower]
  tab.click(css(".tables li:nth-child(2) .remove"))
  say_yes(tab)
  expect table_rows(tab) == [upper]
}

const not_removed = "You’ve been back to that table in another tab, so it wasn’t removed."

test "a yes removes nothing if another tab is sitting at that table, or has played there" {
  (tab, other) = (three_tables(), second_lobby())
  tab.click("Remove the Tammubian supper")
  choose(other, "Tammubian")
  has_played = each(false, true)
  if has_played {
    say(other, "pim")
    go_to(other, "feast-1")
  }

  say_yes(tab)
  row = if has_played { "Tammubian supper 4 experiments left" } else { supper }
  expect table_rows(tab) == if has_played { [feast, row, dinner] } else { [row, feast, dinner] }
  expect tab.is_visible(not_removed) and is_on_row(tab, row)
}

test "a tab that hasn't heard of a move doesn't remove the new table" {
  tab = three_tables()
  go_to(tab, "supper-1")
  at_supper = tab.stored(:local, "guestbook-2")
  go_to(tab, "feast-1")
  tab.click("New language")
  tab.store(:local, "guestbook-2", at_supper, is_heard: false)
  remove_table(tab, "Tammubian supper")
  expect table_rows(tab) == [supper, feast, dinner] and tab.is_visible(not_removed)
}

test "when two tabs remove the same table, no other goes" {
  (tab, other) = (three_tables(), second_lobby())
  tab.click("Remove the Faeulanese dinner")
  if each(false, true) {
    choose(other, "Faeulanese")
    say(other, "thi")
    go_to(other, "feast-1")
    other.click("New language")
  }

  remove_table(other, "Faeulanese dinner")
  say_yes(tab)
  expect table_rows(tab) == [feast, supper] and table_rows(other) == [feast, supper]
  expect is_on_row(tab, supper) and not tab.is_visible(not_removed)
}

// The same rules in listing.stet, without the page.

const supper_1 = Invitation { meal: :supper, seed: 1 }
const dinner_1 = Invitation { meal: :dinner, seed: 1 }
const feast_1 = Invitation { meal: :feast, seed: 1 }

// The player says one tile at each table in turn.
fn book_of(invitations: [Invitation]) -> Guestbook {
  guestbook_after(invitations, turns_of(experiments: [tiles("red")]))
}

fn kept_at(book: Guestbook, invitation: Invitation) -> Evening {
  book.kept.get(invitation) else panic("it isn't kept")
}

fn invitations_in(listing: Listing, book: Guestbook) -> List<Invitation> {
  listing.rows(book).map(row => row.invitation)
}

test "a removed table leaves the others in order, and can be put back" {
  book = book_of([supper_1, dinner_1, feast_1])
  var listing = Listing()
  expect listing.remove(book, kept_at(book, dinner_1))
    and invitations_in(listing, book) == [feast_1, supper_1]
  listing.put_back(dinner_1)
  expect invitations_in(listing, book) == [feast_1, dinner_1, supper_1]
}

test "the table that the player is sitting at can't be removed" {
  book = book_of([supper_1, dinner_1, feast_1])
  var listing = Listing()
  expect not listing.remove(book, kept_at(book, feast_1))
  expect invitations_in(listing, book) == [feast_1, dinner_1, supper_1]
}

test "a table that has been played at since the question isn't removed" {
  asked_about = kept_at(book_of([supper_1, dinner_1, feast_1]), supper_1)
  book = book_of([supper_1, dinner_1, feast_1, supper_1, feast_1])
  var listing = Listing()
  expect not listing.remove(book, asked_about)
    and invitations_in(listing, book) == [feast_1, supper_1, dinner_1]
}
