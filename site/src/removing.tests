// Taking a table off "Your tables".
import test_tabs { BrowserTab, css, open_tab }
import ./measuring { expect_no_overlaps }
import ./playing {
  answer, choose, compose, go_to, listed, on_rail, saved_before_feasts, say, sit_down,
}

with test_tabs

const feast = "Brigrelian royal feast 11 experiments left"
const dinner = "Faeulanese dinner 7 experiments left"
const supper = "Tammubian supper 5 experiments left"

// Says one tile at each table, and opens the lobby.
fn after_a_tile_at(invitations: [Str]) -> BrowserTab {
  tab = open_tab("/")
  for invitation in invitations {
    go_to(tab, invitation)
    say(tab, tab.texts(css(".rack .tile"))[0])
  }

  tab.click("New language")
  tab
}

fn three_tables() -> BrowserTab { after_a_tile_at(["supper-1", "dinner-2", "feast-1"]) }

fn second_lobby() -> BrowserTab {
  tab = open_tab("/")
  tab.click("New language")
  tab
}

fn say_yes(tab: BrowserTab) { tab.click(css("dialog button", text: "Remove")) }

fn remove(tab: BrowserTab, title: Str) {
  tab.click("Remove the {title}")
  say_yes(tab)
}

fn reopen_lobby(tab: BrowserTab) {
  tab.reload()
  tab.click("New language")
}

fn is_on_row(tab: BrowserTab, row: Str) -> Bool { tab.is_focused(css(".tables .plain", text: row)) }

fn languages(tab: BrowserTab) -> Text { tab.texts(css(".tables li b")).join(" ") }

test "it asks first, and a table that's removed is still gone after a reload" {
  tab = three_tables()
  expect tab.texts(css(".tables li:first-child button")) == [feast]
  expect tab.texts(css(".tables .remove")) == ["Remove", "Remove"]
  for uses_escape in [false, true] {
    tab.click("Remove the Faeulanese dinner")
    expect tab.is_visible("Remove the Faeulanese dinner?")
    if uses_escape { tab.press("escape") } else { tab.click("Keep it") }
    expect tab.count(css("dialog")) == 0 and listed(tab) == [feast, dinner, supper]
  }

  remove(tab, "Faeulanese dinner")
  expect listed(tab) == [feast, supper]
  reopen_lobby(tab)
  expect listed(tab) == [feast, supper]
}

test "removing a table leaves the seat, the rail and the other tables alone" {
  tab = three_tables()
  tab.click("Back to my table")
  compose(tab, "bri yev")
  tab.click("New language")
  saved = tab.stored(:local, "guestbook-2")
  remove(tab, "Tammubian supper")
  expect saved is not none and tab.stored(:local, "guestbook-2") == saved
  tab.click("Back to my table")
  expect on_rail(tab) == "bri yev" and tab.is_visible("11 experiments left")
  tab.click("New language")
  choose(tab, "Faeulanese")
  expect tab.is_visible("7 experiments left") and tab.count(css(".experiments .entry")) == 1
  tab.click("New language")
  expect tab.is_visible("Remove the Brigrelian royal feast")
  expect tab.texts(css(".tables li:first-child button")) == [dinner]
}

fn seven_suppers() -> BrowserTab {
  after_a_tile_at([
    "supper-1", "supper-2", "supper-3", "supper-4", "supper-5", "supper-6", "supper-7",
  ])
}

test "the next row moves up, and the button counts only those that are left" {
  set_time_limit(2m)
  tab = seven_suppers()
  expect languages(tab) == "Rukfipian Yubmubian Oskketian Drozulian Pimnokian"
  expect tab.is_visible("Show 2 more")
  remove(tab, "Oskketian supper")
  expect languages(tab) == "Rukfipian Yubmubian Drozulian Pimnokian Pedanese"
  expect tab.is_visible("Show 1 more") and is_on_row(tab, "Drozulian supper 5 experiments left")
  remove(tab, "Yubmubian supper")
  expect languages(tab) == "Rukfipian Drozulian Pimnokian Pedanese Tammubian"
  expect tab.count(css(".tables > button")) == 0
}

test "the rest stay shown" {
  set_time_limit(2m)
  tab = seven_suppers()
  tab.click("Show 2 more")
  remove(tab, "Oskketian supper")
  expect languages(tab) == "Rukfipian Yubmubian Drozulian Pimnokian Pedanese Tammubian"
}

test "the heading goes with the last row, and the keyboard to the way back" {
  tab = sit_down()
  answer(tab, "pim", "pim", "pim")
  go_to(tab, "dinner-2")
  tab.click("New language")
  expect tab.is_visible("Your tables") and listed(tab) == ["Tammubian supper 0 of 3 requests met"]
  remove(tab, "Tammubian supper")
  expect not tab.is_visible("Your tables") and tab.is_focused("Back to my table")
  tab.press("enter")
  expect tab.is_visible("8 experiments left")
}

test "by the keyboard alone, the player carries on at the row that took its place" {
  tab = three_tables()
  tab.focus(css(".tables .plain", text: dinner))
  for key in ["tab", "enter", "enter"] { tab.press(key) }
  expect listed(tab) == [feast, dinner, supper] and tab.is_focused("Remove the Faeulanese dinner")
  for key in ["enter", "tab", "enter"] { tab.press(key) }
  expect listed(tab) == [feast, supper] and is_on_row(tab, supper)
  tab.press("enter")
  expect tab.is_visible("Overheard in Tammubian") and tab.is_visible("5 experiments left")
}

test "after the bottom row, the keyboard carries on at the one above" {
  tab = three_tables()
  remove(tab, "Tammubian supper")
  expect is_on_row(tab, dinner)
}

test "the keyboard goes by where the row was at the yes, and not at the question" {
  tab = after_a_tile_at(["banquet-1", "supper-1", "dinner-2", "supper-2", "feast-1"])
  tab.click("Remove the Faeulanese dinner")
  remove(second_lobby(), "Pedanese supper")
  say_yes(tab)
  expect languages(tab) == "Brigrelian Tammubian Quonimian" and is_on_row(tab, supper)
}

test "a yes removes the table that was asked about, though another tab has moved its row" {
  (tab, other) = (three_tables(), second_lobby())
  tab.click("Remove the Tammubian supper")
  remove(other, "Faeulanese dinner")
  say_yes(tab)
  expect listed(tab) == [feast] and listed(other) == [feast]
}

test "removing a table wins nothing back, and its invitation puts it on the list again" {
  tab = three_tables()
  remove(tab, "Tammubian supper")
  tab.visit("/?invitation=supper-1")
  expect listed(tab) == [feast, dinner]
  tab.click("Return to this table")
  expect tab.is_visible("5 experiments left") and tab.count(css(".experiments .entry")) == 1
  go_to(tab, "feast-1")
  reopen_lobby(tab)
  expect listed(tab) == [feast, supper, dinner]
}

test "of two tables with the same name, the one that goes is the one whose button was pressed" {
  tab = after_a_tile_at(["supper-17", "supper-84"])
  tab.click("Back to my table")
  say(tab, tab.texts(css(".rack .tile"))[0])
  go_to(tab, "dinner-2")
  tab.click("New language")
  (upper, lower) = ("Jomdakian supper 4 experiments left", "Jomdakian supper 5 experiments left")
  expect listed(tab) == [upper, lower]
  tab.click(css(".tables li:nth-child(2) .remove"))
  say_yes(tab)
  expect listed(tab) == [upper]
}

test "a removal is saved under \"listing\", and the rows come back if that's damaged" {
  tab = three_tables()
  remove(tab, "Tammubian supper")
  expect tab.stored(:local, "listing") == `{"removed":[{"meal":"supper","seed":1}]}`
  tab.store(:local, "listing", "[1, 2")
  reopen_lobby(tab)
  expect listed(tab) == [feast, dinner, supper]
}

test "on a phone, no row's words run into each other or into its button" {
  set_time_limit(2m)
  tab = three_tables()
  tab.resize(390, 800)
  boxes = tab.bounding_boxes(css(".tables :is(b, i, .standing, svg, .remove)"))
  expect boxes.size == 3 * 4 + 2
  expect_no_overlaps(boxes)
  for part in ["html", ".tables ul"] { expect not tab.overflows_horizontally(css(part)) }
}

// The third release wrote this, after a finished supper-1, a banquet-1 that was left at its first
// answer, and an experiment in feast-1.
const saved_before_removing = `{"seat":{"meal":"feast","seed":1},"kept":[[{"meal":"supper","seed":1},{"invitation":{"meal":"supper","seed":1},"stage":"over","experiments":[],"answers":[[{"color":"blue"},{"vessel":"bowl"},{"ending":["what","first"]},{"verb":"bring"},{"guest":"fox"},{"ending":["goal","first"]}],[{"vessel":"cup"}],[{"vessel":"cup"}]],"notes":[]}],[{"meal":"banquet","seed":1},{"invitation":{"meal":"banquet","seed":1},"stage":"judged","experiments":[[{"vessel":"cup"}]],"answers":[[{"ending":["what","second"]}]],"notes":[[{"ending":["what","second"]},{"ending":["what","first"]}]]}],[{"meal":"feast","seed":1},{"invitation":{"meal":"feast","seed":1},"stage":"experimenting","experiments":[[{"fullness":"empty"},{"ending":["what","first"]}]],"answers":[],"notes":[]}]]}`

const banquet = "Quonimian state banquet Request 1 of 3"

fn lobby_with(key: Str, saved: Str) -> BrowserTab {
  tab = open_tab("/")
  tab.store(:local, key, saved)
  reopen_lobby(tab)
  tab
}

test "the third release's evenings are all listed, and removing one leaves the others as they were" {
  tab = lobby_with("guestbook-2", saved_before_removing)
  expect listed(tab) == [feast, banquet, "Tammubian supper 1 of 3 requests met"]
  remove(tab, "Tammubian supper")
  reopen_lobby(tab)
  expect listed(tab) == [feast, banquet]
  choose(tab, "Quonimian")
  expect tab.texts(css(".verdict b")) == ["Wrong."] and tab.texts("Note on ven") == ["-what"]
  expect tab.texts(css(":is(.experiments, .answers) .syllable")).sorted() == ["eth", "ven"]
  tab.click("New language")
  choose(tab, "Brigrelian")
  expect tab.is_visible("11 experiments left")
  expect tab.texts(css(".experiments .syllable")) == ["bri", "yev"]
}

test "a tab that still has the third release is followed, and doesn't bring a row back" {
  tab = lobby_with("guestbook-2", saved_before_removing)
  remove(tab, "Tammubian supper")
  tab.store(:local, "guestbook-2", saved_before_removing.replace(`"experimenting"`, `"asked"`))
  reopen_lobby(tab)
  expect listed(tab) == ["Brigrelian royal feast Request 1 of 3", banquet]
}

test "a table can be removed from the second release's save" {
  tab = lobby_with("guestbook", saved_before_feasts)
  remove(tab, "Tammubian supper")
  reopen_lobby(tab)
  expect listed(tab) == ["Quonimian state banquet 9 experiments left"]
}

const not_removed = "You’ve been back to that table in another tab, so it wasn’t removed."

test "a yes removes nothing if another tab is sitting at that table, or has played there" {
  (tab, other) = (three_tables(), second_lobby())
  tab.click("Remove the Tammubian supper")
  choose(other, "Tammubian")
  has_played = each(false, true)
  if has_played {
    say(other, "pim")
    go_to(other, "feast-1")
  }

  say_yes(tab)
  row = if has_played { "Tammubian supper 4 experiments left" } else { supper }
  expect listed(tab) == if has_played { [feast, row, dinner] } else { [row, feast, dinner] }
  expect tab.is_visible(not_removed) and is_on_row(tab, row)
}

test "a tab that hasn't heard of a move doesn't remove the new table" {
  tab = three_tables()
  go_to(tab, "supper-1")
  at_supper = tab.stored(:local, "guestbook-2")
  go_to(tab, "feast-1")
  tab.click("New language")
  tab.store(:local, "guestbook-2", at_supper, is_heard: false)
  remove(tab, "Tammubian supper")
  expect listed(tab) == [supper, feast, dinner] and tab.is_visible(not_removed)
}

test "when two tabs remove the same table, no other goes" {
  (tab, other) = (three_tables(), second_lobby())
  tab.click("Remove the Faeulanese dinner")
  if each(false, true) {
    choose(other, "Faeulanese")
    say(other, "thi")
    go_to(other, "feast-1")
    other.click("New language")
  }

  remove(other, "Faeulanese dinner")
  say_yes(tab)
  expect listed(tab) == [feast, supper] and listed(other) == [feast, supper]
  expect is_on_row(tab, supper) and not tab.is_visible(not_removed)
}

test "when nothing can be saved, removing a table loses nothing that was played meanwhile" {
  tab = after_a_tile_at(["supper-1", "feast-1", "dinner-2"])
  tab.set_storage_full(true)
  choose(tab, "Brigrelian")
  say(tab, "bri")
  tab.click("New language")
  remove(tab, "Tammubian supper")
  expect listed(tab) == ["Brigrelian royal feast 10 experiments left", dinner]
}
