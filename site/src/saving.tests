// What the page makes of old saves, older tabs, damaged saves and a browser that won't save.
// saving.stet explains the keys.
import test_tabs { BrowserTab, css, open_tab }
import ./meal { Meal }
import ./playing {
  after_a_tile_at, answer, caption, choose, feast_answers, go_to, note, remove_table, reopen_lobby,
  say, sit_down, table_rows, written,
}
import ./round { Round }

with test_tabs

// Older versions of the page wrote these four texts, and players still have their like. Never edit
// them.

// Under "evening": two experiments and a note in supper-1.
const saved_supper = `{"invitation":{"meal":"supper","seed":1},"stage":"experimenting","experiments":[[{"color":"red"},{"vessel":"cup"},{"ending":["what","first"]},{"verb":"bring"},{"guest":"fox"},{"ending":["goal","first"]}],[{"vessel":"cup"}]],"answers":[],"notes":[[{"vessel":"cup"},{"vessel":"cup"}]]}`

// Under "evening": a note, an experiment and an answer in banquet-1.
const saved_banquet = `{"invitation":{"meal":"banquet","seed":1},"stage":"judged","experiments":[[{"vessel":"cup"},{"ending":["what","second"]},{"color":"yellow"},{"ending":["what","second"]},{"verb":"bring"},{"guest":"hare"},{"ending":["goal","second"]}]],"answers":[[{"vessel":"bowl"},{"ending":["what","first"]},{"color":"blue"},{"ending":["what","first"]},{"verb":"bring"},{"guest":"fox"},{"ending":["goal","first"]}]],"notes":[[{"ending":["what","second"]},{"ending":["what","first"]}]]}`

// Under "guestbook": a finished supper-1, and an experiment and a note in banquet-1.
const saved_before_feasts = `{"seat":{"meal":"banquet","seed":1},"kept":[[{"meal":"supper","seed":1},{"invitation":{"meal":"supper","seed":1},"stage":"over","experiments":[[{"color":"red"},{"vessel":"jug"},{"ending":["what","first"]},{"verb":"bring"},{"guest":"fox"},{"ending":["goal","first"]}]],"answers":[[{"color":"blue"},{"vessel":"bowl"},{"ending":["what","first"]},{"verb":"bring"},{"guest":"fox"},{"ending":["goal","first"]}],[{"vessel":"cup"}],[{"color":"yellow"},{"vessel":"bowl"},{"ending":["what","first"]},{"verb":"pour"},{"color":"red"},{"vessel":"cup"},{"ending":["goal","first"]}]],"notes":[]}],[{"meal":"banquet","seed":1},{"invitation":{"meal":"banquet","seed":1},"stage":"experimenting","experiments":[[{"vessel":"cup"},{"ending":["what","second"]},{"color":"yellow"},{"ending":["what","second"]},{"verb":"bring"},{"guest":"hare"},{"ending":["goal","second"]}]],"answers":[],"notes":[[{"ending":["what","second"]},{"ending":["what","first"]}]]}]]}`

// Under "guestbook-2", with no "listing": a finished supper-1, a banquet-1 that was left at its
// first answer, and an experiment in feast-1.
const saved_before_removing = `{"seat":{"meal":"feast","seed":1},"kept":[[{"meal":"supper","seed":1},{"invitation":{"meal":"supper","seed":1},"stage":"over","experiments":[],"answers":[[{"color":"blue"},{"vessel":"bowl"},{"ending":["what","first"]},{"verb":"bring"},{"guest":"fox"},{"ending":["goal","first"]}],[{"vessel":"cup"}],[{"vessel":"cup"}]],"notes":[]}],[{"meal":"banquet","seed":1},{"invitation":{"meal":"banquet","seed":1},"stage":"judged","experiments":[[{"vessel":"cup"}]],"answers":[[{"ending":["what","second"]}]],"notes":[[{"ending":["what","second"]},{"ending":["what","first"]}]]}],[{"meal":"feast","seed":1},{"invitation":{"meal":"feast","seed":1},"stage":"experimenting","experiments":[[{"fullness":"empty"},{"ending":["what","first"]}]],"answers":[],"notes":[]}]]}`

const feast = "Brigrelian royal feast 11 experiments left"
const dinner = "Faeulanese dinner 7 experiments left"
const banquet = "Quonimian state banquet Request 1 of 3"

fn lobby_with(key: Str, saved: Str) -> BrowserTab {
  tab = open_tab("/")
  tab.store(:local, key, saved)
  reopen_lobby(tab)
  tab
}

// From before there was a guestbook.

test "an evening that was saved by itself opens as the current one, and is kept like any other" {
  tab = open_tab("/")
  tab.store(:local, "evening", saved_supper)
  tab.reload()
  expect tab.is_visible("4 experiments left") and tab.texts("Note on pim") == ["cup"]
  go_to(tab, "dinner-2")
  tab.reload()
  tab.click("New language")
  choose(tab, "Tammubian")
  expect tab.is_visible("4 experiments left") and tab.texts("Note on pim") == ["cup"]
  expect tab.texts(css(".experiments .syllable")).join(" ") == "jom pim gul tam nok yub pim"
}

test "a banquet that was saved long ago carries on in the same language" {
  tab = open_tab("/")
  tab.store(:local, "evening", saved_banquet)
  tab.reload()
  expect tab.texts(css(".experiments .syllable")).join(" ") == "eth ven dai ven nim thi ula"
  expect tab.texts(css(".experiments .outcome")) == ["He brings the yellow cup to the Hare."]
  expect tab.texts("Note on ven") == ["-what"]
  expect caption(tab) == "He brings the blue bowl to the Fox."
  expect tab.texts(css(".verdict b")) == ["Right."]
}

test "a tab from before the guestbook is followed until this one saves" {
  tab = open_tab("/")
  tab.store(:local, "evening", `{"invitation":{"meal":"dinner","seed":2}}`)
  expect tab.is_visible("8 experiments left")
  tab.store(:local, "evening", `{"invitation":{"meal":"supper","seed":1}}`)
  expect tab.is_visible("6 experiments left")
}

test "a tab from before the guestbook can't spoil it" {
  tab = sit_down()
  say(tab, "pim")
  tab.store(:local, "evening", each(`{"invitation":{"meal":"supper","seed":1}}`, "[1, 2"))
  tab.reload()
  expect tab.is_visible("5 experiments left")
}

// From before there were feasts.

test "evenings from before feasts open as they were, and their save is left as it is" {
  tab = open_tab("/")
  tab.store(:local, "guestbook", saved_before_feasts)
  tab.reload()
  expect tab.is_visible("9 experiments left") and tab.texts("Note on ven") == ["-what"]
  say(tab, "eth")
  go_to(tab, "supper-1")
  expect tab.is_visible("2 of 3 requests met")
  expect tab.stored(:local, "guestbook") == saved_before_feasts
}

test "a tab from before feasts is followed until this one saves, and no further" {
  tab = open_tab("/")
  expect tab.is_visible("Skip")
  tab.store(:local, "guestbook", saved_before_feasts)
  expect tab.is_visible("9 experiments left") and not tab.is_visible("Skip")
  say(tab, "eth")
  tab.store(:local, "guestbook", each(`{"seat":{"meal":"dinner","seed":2},"kept":[]}`, "[1, 2"))
  tab.reload()
  expect tab.is_visible("8 experiments left") and written(tab, ".experiments").last() == "eth"
  go_to(tab, "supper-1")
  expect tab.is_visible("2 of 3 requests met")
}

test "a feast is kept beside the evenings from before feasts, and can be won" {
  set_time_limit(2m)
  tab = open_tab("/")
  tab.store(:local, "guestbook", saved_before_feasts)
  tab.visit("/?invitation=feast-1")
  tab.click("Accept the invitation")
  expect tab.count(css(".rack .tile")) == 20 and tab.is_visible("12 experiments left")
  say(tab, "ket")
  note(tab, "ket", "-’s")

  // A tab from before feasts finds nothing new in its save, and then writes over it.
  expect tab.stored(:local, "guestbook") == saved_before_feasts
  tab.store(:local, "guestbook", `{"seat":{"meal":"dinner","seed":2},"kept":[]}`)
  tab.reload()
  expect tab.is_visible("11 experiments left") and tab.texts("Note on ket") == ["-’s"]
  tab.click("New language")
  expect table_rows(tab) == [
    "Brigrelian royal feast 11 experiments left",
    "Quonimian state banquet 9 experiments left",
    "Tammubian supper 2 of 3 requests met",
  ]

  tab.click(css(".tables li button", showing: "Brigrelian"))
  answer(tab, feast_answers[0], feast_answers[1], feast_answers[2])
  expect tab.texts(css(".report small")) == ["3 of 3 requests met"]
}

test "a table can be removed from a save from before feasts" {
  tab = lobby_with("guestbook", saved_before_feasts)
  remove_table(tab, "Tammubian supper")
  reopen_lobby(tab)
  expect table_rows(tab) == ["Quonimian state banquet 9 experiments left"]
}

// From before there was a listing.

test "evenings that predate the listing are all listed, and removing one leaves the others alone" {
  tab = lobby_with("guestbook-2", saved_before_removing)
  expect table_rows(tab) == [feast, banquet, "Tammubian supper 1 of 3 requests met"]
  remove_table(tab, "Tammubian supper")
  reopen_lobby(tab)
  expect table_rows(tab) == [feast, banquet]
  choose(tab, "Quonimian")
  expect tab.texts(css(".verdict b")) == ["Wrong."] and tab.texts("Note on ven") == ["-what"]
  expect tab.texts(css(":is(.experiments, .answers) .syllable")).sorted() == ["eth", "ven"]
  tab.click("New language")
  choose(tab, "Brigrelian")
  expect tab.is_visible("11 experiments left")
  expect tab.texts(css(".experiments .syllable")) == ["bri", "yev"]
}

test "a tab from before the listing is followed, and doesn't bring a row back" {
  tab = lobby_with("guestbook-2", saved_before_removing)
  remove_table(tab, "Tammubian supper")
  tab.store(:local, "guestbook-2", saved_before_removing.replace(`"experimenting"`, `"asked"`))
  reopen_lobby(tab)
  expect table_rows(tab) == ["Brigrelian royal feast Request 1 of 3", banquet]
}

// Damaged saves.

test "a damaged guestbook opens as for a newcomer, and its text is set aside" {
  tab = sit_down()
  say(tab, "pim")
  tab.click("New language")
  expect tab.is_visible("Back to my table") and tab.is_visible("Your tables")
  tab.store(:local, "guestbook-2", "[1, 2")
  tab.reload()
  expect tab.is_visible("Sit down to supper")
  expect not tab.is_visible("Back to my table") and not tab.is_visible("Your tables")
  tab.visit("/?invitation=dinner-2")
  tab.click("Accept the invitation")
  expect tab.is_visible("8 experiments left")
  expect tab.stored(:local, "guestbook-2.unread") == "[1, 2"
}

test "a broken save starts afresh" {
  tab = open_tab("/")
  tab.store(:local, "evening", "[1, 2")
  tab.visit("/")
  tab.click("Sit down to supper")
  expect tab.is_visible("6 experiments left")
}

test "a broken save doesn't keep anyone from supper-1" {
  tab = open_tab("/?invitation=supper-1")
  tab.store(:local, "evening", "[1, 2")
  tab.click("Accept the invitation")
  say(tab, "pim")
  tab.reload()
  expect tab.is_visible("5 experiments left")
}

test "after a broken save, supper-1 is still there after a reload without a move" {
  tab = open_tab("/?invitation=supper-1")
  tab.store(:local, "evening", "[1, 2")
  tab.click("Accept the invitation")
  tab.reload()
  expect tab.is_visible("6 experiments left")
}

test "whatever was saved before, every tab has the table that the player sat down to" {
  set_time_limit(2m)
  (meal, seed) = each((Meal.supper, 1), (Meal.supper, 0), (Meal.dinner, 1))
  tab = open_tab("/?invitation={meal.name}-{seed}")
  (key, text) = each<(Text, Text?)>(
    ("guestbook-2", none),
    ("guestbook-2", ""),
    ("guestbook-2", "null"),
    ("guestbook", ""),
    ("guestbook", "null"),
    ("evening", ""),
    ("evening", "null"),
    ("evening", `{"invitation":7}`),
  )
  tab.store(:local, key, text)
  tab.click("Accept the invitation")
  other = open_tab("/")
  expect other.is_visible("Overheard in {Round(meal, seed).language.name}")
  expect other.is_visible("{meal.experiments} experiments left")
}

test "a removal is saved under \"listing\", and the rows come back if that's damaged" {
  tab = after_a_tile_at(["supper-1", "dinner-2", "feast-1"])
  remove_table(tab, "Tammubian supper")
  expect tab.stored(:local, "listing") == `{"removed":[{"meal":"supper","seed":1}]}`
  tab.store(:local, "listing", "[1, 2")
  reopen_lobby(tab)
  expect table_rows(tab) == [feast, dinner, "Tammubian supper 5 experiments left"]
}

// A browser that is full.

test "the game can be played when nothing can be saved" {
  tab = open_tab("/?invitation=supper-1")
  tab.set_storage_full(true)
  tab.click("Accept the invitation")
  say(tab, "jom pim gul tam nok yub")
  expect tab.is_visible("5 experiments left")
}

test "when nothing can be saved, tables are still kept while the page is open" {
  tab = open_tab("/?invitation=supper-1")
  tab.set_storage_full(true)
  tab.click("Accept the invitation")
  say(tab, "pim")
  for label in ["New language", "Sit down to dinner", "New language"] { tab.click(label) }
  choose(tab, "Tammubian")
  expect tab.is_visible("5 experiments left")
}

test "when nothing can be saved, removing a table loses nothing that was played meanwhile" {
  tab = after_a_tile_at(["supper-1", "feast-1", "dinner-2"])
  tab.set_storage_full(true)
  choose(tab, "Brigrelian")
  say(tab, "bri")
  tab.click("New language")
  remove_table(tab, "Tammubian supper")
  expect table_rows(tab) == ["Brigrelian royal feast 10 experiments left", dinner]
}
