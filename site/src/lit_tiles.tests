// Which tiles are lit up, by the `spotlight` of notes.stet. A tile is lit by what it means, so a
// light that strayed into another round would translate it.
import test_tabs { BrowserTab, css, open_tab }
import ./evening { Invitation }
import ./playing { answer, compose, go_to, say, sit_down, store_guestbook }
import ./samples { guestbook_after, tiles, turns_of }

with test_tabs

fn lit(tab: BrowserTab) -> List<Text> { tab.texts(css(".spotlit .syllable")) }

test "resting on a tile lights it up in each sentence" {
  tab = sit_down()
  tab.hover(css(".rack .tile", text: "tam"))
  expect tab.texts(css(".notebook .spotlit")) == ["tam", "tam", "tam"]
}

test "tabbing to a tile lights it up too" {
  tab = sit_down()
  tab.press_in("Note on sib", "tab")
  expect tab.is_focused(css(".rack .tile", text: "tam"))
  expect tab.texts(css(".notebook .spotlit")) == ["tam", "tam", "tam"]
}

test "Tab lights up each tile of the rack in turn, and none once it has left" {
  tab = sit_down()
  overheard = tab.texts(css(".notebook .syllable"))
  tab.focus(css(".rack li:first-child .tile"))
  for syllable in tab.texts(css(".rack .tile")) {
    // Each tile has two stops: itself, and its note.
    for _ in 0..2 {
      expect tab.texts(css(".notebook .spotlit")) == overheard.filter(word => word == syllable)
      tab.press("tab")
    }
  }

  expect tab.is_focused("Face the host") and tab.count(css(".spotlit")) == 0
}

test "a tile that's taken off the rail doesn't stay lit" {
  tab = sit_down()
  compose(tab, "tam pim")
  tab.hover(css(".sentence .glossed", text: "tam"))
  expect tab.count(css(".notebook .spotlit")) == 3
  tab.click("Remove tam")
  expect tab.count(css(".spotlit")) == 0
}

// In dinner-2, "thi" is the cup and "rho" is to bring.
fn with_a_dinner_kept() -> BrowserTab {
  tab = sit_down(invitation: "dinner-2")
  say(tab, "thi")
  go_to(tab, "supper-1")
  tab.click("Skip")
  tab
}

test "a tile that was lit in the dictionary lights nothing at the next table" {
  set_time_limit(2m)
  tab = with_a_dinner_kept()
  answer(tab, "nok", "nok", "nok")
  (syllable, is_elsewhere) = each(("pim", false), ("tam", true))
  tab.hover(css(".words .syllable", text: syllable))
  expect lit(tab).has(syllable)
  if is_elsewhere {
    go_to(open_tab("/"), "dinner-2")
  } else {
    tab.press_in("Try another language", "enter")
    tab.press_in(css(".tables li > .plain", showing: "dinner"), "enter")
  }

  expect tab.is_visible("7 experiments left") and lit(tab) == []
  tab.hover(css(".rack .tile", text: "thi"))
  expect lit(tab) == ["thi", "thi"]
}

test "the keyboard doesn't stay on the tile that means the same, when another tab changes tables" {
  tab = with_a_dinner_kept()
  tab.focus(css(".rack .tile", text: "tam"))
  go_to(open_tab("/"), "dinner-2")
  expect tab.is_visible("7 experiments left")
  expect tab.texts(css(".rack :focus")) == [] and lit(tab) == []
}

test "a tile that leaves the rail from under the pointer doesn't stay lit" {
  tab = sit_down()
  compose(tab, "pim tam")
  tab.hover(css(".sentence .glossed", text: "tam"))
  expect lit(tab).has("tam")
  tab.press("backspace")
  expect lit(tab) == []
}

fn move_to_supper(tab: BrowserTab, seed: Int, is_finished: Bool) {
  turns = turns_of(answers: List.filled(if is_finished { 3 } else { 0 }, tiles("cup")))
  store_guestbook(tab, guestbook_after([Invitation { meal: :supper, seed }], turns))
}

type Upheaval = fresh_table | finished_table | lobby | backspace | clear | borrow | say | fill_rail

// Changes the page without moving the pointer.
fn cause(upheaval: Upheaval, tab: BrowserTab) {
  match upheaval {
    :fresh_table | :finished_table => move_to_supper(tab, 2, upheaval == :finished_table)
    :lobby => for label in ["New language", "Back to my table"] { tab.press_in(label, "enter") }
    :backspace => tab.press("backspace")
    :clear => tab.press_in("Clear", "enter")
    :borrow => tab.press_in("Borrow remark 3", "enter")
    :say => tab.press_in("Say it", "enter")
    :fill_rail => for _ in 0..4 { tab.press("enter") }
  }
}

// The browser itself says where the pointer and the focus are.
const attended = ".glossed:hover .syllable, .rack li:is(:hover, :focus-within) .tile"

test "a tile is only lit while the pointer or the focus is on it, whatever happens to the page" {
  set_time_limit(3m)
  (place, by_keyboard, is_finished) = each(
    (".rack li:nth-child(11) .tile", true, false),
    (".rack li:nth-child(11) .tile", false, false),
    (".sentence li:last-child .glossed", false, false),
    (".remarks li:first-child .word:first-child .glossed", false, false),
    (".answers li:last-child .glossed", false, true),
    (".report li:first-child .glossed:first-child", false, true),
    (".words li:first-child .glossed", false, true),
  )
  tab = open_tab("/")
  tab.set_frame_rate(5)
  for upheaval in Upheaval.all {
    if is_finished and upheaval is not (:fresh_table | :finished_table | :lobby) { continue }
    move_to_supper(tab, 1, is_finished)
    if not is_finished { tab.click("Borrow remark 1") }
    tab.hover(css("h1"))
    if by_keyboard { tab.focus(css(place)) } else { tab.hover(css(place)) }
    expect not lit(tab).is_empty()
    cause(upheaval, tab)
    expect lit(tab).all(syllable => tab.texts(css(attended)).has(syllable))
    if upheaval is :fresh_table | :finished_table { expect tab.count(css(".rack :focus")) == 0 }

    // It's no better if the light is only waiting for the tiles to come back.
    tab.focus(css("#notebook"))
    tab.hover(css("h1"))
    expect lit(tab) == []
  }
}
