// On a laptop or a phone, all that the page has for the player can be read and reached.
import random
import test_tabs { BoundingBox, BrowserTab, css, open_blank_tab, open_tab }
import ./evening { Invitation }
import ./grammar { Tile }
import ./guestbook { Guestbook }
import ./language { all_tiles }
import ./meal { Meal }
import ./measuring { expect_no_overlaps, is_inside, resize }
import ./playing {
  after_a_tile_at, answer, compose, face_the_host, go_to, note, sit_down, store_guestbook,
  with_finished_banquets,
}
import ./requests { request_count }
import ./round { Round, seed_limit }
import ./samples { guestbook_after, turns_of }

with test_tabs

// Turns the wheel over the picture, where it moves the whole window.
fn scroll_window(tab: BrowserTab, distance: F64) { tab.scroll_by(css("#stage"), 0.0, distance) }

test "after a lost round on a laptop, the notebook can be read beside the report" {
  set_time_limit(2m)
  (invitation, syllable, width, height) = each(
    ("banquet-3", "cho", 1366, 650),
    ("feast-0", "bok", 1366, 650),
    ("feast-0", "bok", 1280, 800),
  )
  tab = sit_down(invitation: invitation)
  window = resize(tab, width, height)
  answer(tab, syllable, syllable, syllable)
  expect tab.bounding_box(css("#notebook")).height >= 240.0
  scroll_window(tab, -5000.0)
  expect is_inside(tab.bounding_box("Try another language"), window)
  tab.click("Remarks")
  tab.click("Latest")
  latest = tab.bounding_box(css(".answers .entry:nth-child(3)"))
  expect is_inside(latest, tab.bounding_box(css("#notebook"))) and is_inside(latest, window)
  scroll_window(tab, 5000.0)
  expect is_inside(tab.bounding_box(css("#notebook")), window)
  expect is_inside(tab.bounding_box(css(".primer li:last-child")), window)
}

test "the help opens at its heading every time, and hands the keyboard back" {
  set_time_limit(2m)
  (invitation, width, height) =
    each(("feast-1", 390, 664), ("feast-1", 1366, 650), ("supper-1", 320, 640))
  tab = sit_down(invitation: invitation)
  window = resize(tab, width, height)
  for _ in 0..2 {
    tab.click("How to play")
    heading = tab.bounding_box(css("dialog h2", text: "You did say you were fluent."))
    expect is_inside(heading, window) and is_inside(heading, tab.bounding_box(css("dialog")))
    tab.scroll_by(css("dialog"), 0.0, 5000.0)
    expect is_inside(tab.bounding_box("Back to the table"), window)
    tab.click("Back to the table")
  }

  tab.click("How to play")
  tab.press("escape")
  expect tab.count(css("dialog")) == 0 and tab.is_focused("How to play")
}

fn expect_card_to_fit(tab: BrowserTab, candles: Int) {
  card = tab.bounding_box(css(".host"))
  parts = tab.bounding_boxes(css(".host :is(h2, p, button, .candle, span.aside, .sketch)"))
  expect parts.all(part => is_inside(part, card))
  expect_no_overlaps(parts)
  expect not tab.overflows_horizontally(css(".host, .host :is(h2, p, button)"))
  expect tab.count(css(".host .candle")) == candles
  if candles > 0 {
    expect tab.bounding_boxes(css(".host .candle")).all(candle => candle.width >= 8.0)
  }
}

test "the host's card fits a narrow phone, with all its candles" {
  set_time_limit(2m)
  (invitation, candles) = each(("feast-1", 12), ("banquet-1", 10), ("dinner-2", 8), ("supper-1", 6))
  tab = sit_down(invitation: invitation)
  for width in [320, 344] {
    tab.resize(width, 640)
    expect_card_to_fit(tab, candles)
    expect not tab.overflows_horizontally(css("html"))
  }
}

// One evening at each of its stages, with as much as it can have to show: every tile has a long
// guess, every experiment is used, and every answer is nine tiles long and wrong.
fn stages_of(meal: Meal, edit rng: random.Rng) -> List<Guestbook> {
  invitation = Invitation { meal, seed: rng.below(seed_limit) }
  round = Round(meal, invitation.seed)
  rack = round.language.rack()
  turns = turns_of(
    guesses: rack.map(tile => (tile, Tile.ending(:goal, :first))),
    experiments: List.filled_by(meal.experiments, i => round.requests[i % request_count].solution),
    answers: List.filled_by(request_count, _ => rng.sample(rack, 9)),
  )

  // Each turn after the last experiment begins a stage.
  var stages: List<Guestbook> = [guestbook_after([invitation], [])]
  for taken in rack.size + meal.experiments..=turns.size {
    stages.push(guestbook_after([invitation], turns[..taken]))
  }

  stages
}

test "at every stage, the notebook has room, and the window scrolls to the ends of both columns" {
  set_time_limit(3m)
  meal = each(Meal.all)
  var rng = random.new(Int(meal))
  tab = open_tab("/")
  for book in stages_of(meal, edit rng) {
    store_guestbook(tab, book)
    for (width, height) in [(1366, 650), (1060 + rng.below(900), 400 + rng.below(700))] {
      window = resize(tab, width, height)
      scroll_window(tab, -5000.0)
      card = tab.bounding_box(css(".host, .report"))
      expect card.y >= 0.0 and not card.overlaps(tab.bounding_box(css("#binder")))
      tab.click("Latest")
      latest = tab.bounding_boxes(css(".entry")).last() else panic("there are always remarks")
      expect is_inside(latest, tab.bounding_box(css("#notebook"))) and is_inside(latest, window)
      scroll_window(tab, 5000.0)
      pages = tab.bounding_box(css("#notebook"))
      expect pages.height >= 240.0 and is_inside(pages, tab.bounding_box(css("#binder")))
      for box in [pages, tab.bounding_box(css(".rack, .dictionary"))] {
        expect box.y + box.height <= window.height
      }
    }
  }
}

// The page, and each box in it that would scroll or cut off whatever was too wide.
const frames =
  "html, figure, #rail, .rack, #binder, #notebook, .report, .dictionary, .lobby, .sheet"

test "at every stage, from 320 pixels up, the host's card holds its parts and nothing is too wide" {
  set_time_limit(3m)
  (meal, has_touch_screen) = (each(Meal.all), each(false, true))
  var rng = random.new(2 * Int(meal) + if has_touch_screen { 1 } else { 0 })
  tab = open_blank_tab()
  if has_touch_screen { tab.add_touch_screen() }
  tab.visit("/")
  for book in stages_of(meal, edit rng) {
    store_guestbook(tab, book)
    evening = book.current() else panic("the player has sat down")
    if evening.may_speak() { tab.click("Borrow remark 3") }
    for width in [320, 321 + rng.below(80), 400 + rng.below(800)] {
      tab.resize(width, 640)
      expect not tab.overflows_horizontally(css(frames))
      if evening.stage == :over { continue }
      expect_card_to_fit(tab, if evening.stage == :experimenting { meal.experiments } else { 0 })
    }
  }

  tab.resize(320, 640)
  tab.click("New language")
  expect not tab.overflows_horizontally(css(frames))
}

// Clicks through to a dialog, and checks that it can be read from its first line to its last.
fn read_dialog(tab: BrowserTab, opener: Str, window: BoundingBox) {
  tab.click(opener)
  frame = tab.bounding_box(css("dialog"))
  expect is_inside(frame, window) and not tab.overflows_horizontally(css("dialog"))
  expect is_inside(tab.bounding_box(css("dialog h2")), frame)
  tab.scroll_by(css("dialog"), 0.0, 5000.0)
  expect tab.bounding_boxes(css("dialog button")).all(button => is_inside(button, frame))
  tab.press("escape")
}

test "every dialog opens at its heading and scrolls to its buttons, in a window of any size" {
  set_time_limit(3m)
  meal = each(Meal.all)
  var rng = random.new(Int(meal))
  tab = sit_down(invitation: "dinner-2")
  face_the_host(tab)
  go_to(tab, "{meal.name}-1")
  tab.click("Skip")
  for (width, height) in [(320, 480), (568, 260), (320 + rng.below(1100), 260 + rng.below(500))] {
    window = resize(tab, width, height)
    read_dialog(tab, "How to play", window)
    read_dialog(tab, "Face the host", window)
    tab.click("New language")
    read_dialog(tab, css(".tables .remove"), window)
    tab.click("Back to my table")
  }
}

test "the page fits the window, and a full rail doesn't push the rack down" {
  (width, height) = each((360, 740), (820, 1100), (1100, 700))
  tab = sit_down()
  tab.resize(width, height)
  rail_height = tab.bounding_box(css("#rail")).height
  compose(tab, "mub wum mub wum mub wum mub wum mub")
  expect tab.bounding_box(css("#rail")).height == rail_height
  expect not tab.overflows_horizontally(css("html"))
  expect not tab.overflows_horizontally(css("#rail"))
}

test "the lobby's four meals fit the window" {
  tab = open_tab("/")
  tab.resize(each(320, 390, 660, 1100, 1280), 800)
  expect tab.count(css(".meal")) == 4
  expect not tab.overflows_horizontally(css("html"))
  for card in 1..=4 {
    expect not tab.overflows_horizontally(css(".meal:nth-child({card})"))
  }
}

test "the list of tables fits the window, and no row's words run together" {
  set_time_limit(2m)
  tab = with_finished_banquets(6)
  tab.resize(each(320, 660, 1100), 800)
  tab.click("New language")
  parts = ".meals, .tables :is(h2, b, i, .standing, svg, .remove), .tables > button"
  boxes = tab.bounding_boxes(css(parts))
  expect boxes.size == 5 * 4 + 4 + 3
  expect_no_overlaps(boxes)
  expect not tab.overflows_horizontally(css("html"))
  expect not tab.overflows_horizontally(css(".tables ul"))
}

test "on a phone, no table's words run into each other or into its button" {
  set_time_limit(2m)
  tab = after_a_tile_at(["supper-1", "dinner-2", "feast-1"])
  tab.resize(390, 800)
  boxes = tab.bounding_boxes(css(".tables :is(b, i, .standing, svg, .remove)"))
  expect boxes.size == 3 * 4 + 2
  expect_no_overlaps(boxes)
  for part in ["html", ".tables ul"] { expect not tab.overflows_horizontally(css(part)) }
}

test "a long wrong guess isn't hidden behind the dictionary's next picture" {
  tab = sit_down()
  tab.resize(360, 740)
  note(tab, "pim", "yellow")
  answer(tab, "nok", "pim", "pim")
  correction = tab.bounding_box(css(".words .noted"))
  expect not tab.bounding_boxes(css(".words .pictogram")).any(box => box.overlaps(correction))
}

test "nothing in the dictionary overlaps, whatever was guessed and however wide the window" {
  set_time_limit(2m)
  tab = open_tab("/")
  tab.resize(each(320, 390, 660, 1100, 1440), 800)
  (meal, cards) = each((Meal.banquet, 17), (Meal.feast, 20))
  for guess in all_tiles[..cards] {
    // The player took every tile to mean the same thing.
    turns =
      turns_of(guesses: all_tiles.map(tile => (tile, guess)), answers: List.filled(3, [guess]))
    store_guestbook(tab, guestbook_after([Invitation { meal, seed: 1 }], turns))
    boxes = tab.bounding_boxes(css(".words li > *, .primer"))
    expect boxes.size == 3 * cards + 1
    expect_no_overlaps(boxes)
    expect not tab.overflows_horizontally(css(".words .noted"))
  }
}
