import test_tabs { BoundingBox, BrowserTab, css, open_tab, wait }
import ./evening { Invitation }
import ./measuring { is_inside, resize }
import ./playing {
  caption, compose, drawn_in, first_table, on_rail, say, sit_down, store_guestbook, x_of,
}
import ./round { Round }
import ./samples { guestbook_after, turns_of }

with test_tabs

test "the overheard remarks are listed with what the waiter did" {
  tab = sit_down()
  expect tab.texts(css(".remarks .entry:first-child .word")).join(" ") == "fip pim gul tam bok yub"
  expect tab.texts(css(".remarks .outcome")) == [
    "He brings the yellow cup to the Hare.",
    "He brings the yellow cup to the Owl.",
    "He points to the blue bowl and the yellow bowl, and moves nothing.",
    "He swaps the blue bowl with the blue jug.",
    "He pours the red cup into the yellow cup.",
  ]
}

test "an experiment is written up once the waiter has finished" {
  tab = sit_down()
  compose(tab, "jom pim gul tam nok yub")
  tab.click("Say it")
  expect tab.count(css(".experiments .entry")) == 0
  wait(4s)
  expect tab.texts(css(".experiments .outcome")) == ["He brings the red cup to the Fox."]
}

test "the tile that lost him is marked" {
  tab = sit_down()
  say(tab, "jom pim yub tam nok gul")
  expect tab.texts(css(".experiments .outcome")) == ["He follows 3 tiles, and then he’s lost."]
  expect tab.texts(css(".stumble")) == ["tam"]
}

test "a replay shows the table as it was, costs nothing, and then puts it back" {
  tab = sit_down()
  tab.click("Replay remark 1")
  expect caption(tab) == "Earlier, the Fox said fip pim gul tam bok yub"
  expect drawn_in(tab, ".scene") != first_table and x_of(tab, ".bubble") < 240.0
  wait(6s)
  expect drawn_in(tab, ".scene") == first_table
  expect tab.is_visible("6 experiments left")
}

// A feast's second request, after twelve experiments of nine tiles each, and its window.
fn late_in_a_feast(width: Int) -> (BrowserTab, BoundingBox) {
  sentence = copy Round(:feast, 1).requests[0].solution
  turns = turns_of(experiments: List.filled(12, sentence), answers: [sentence])
  tab = open_tab("/")
  window = resize(tab, width, 800)
  store_guestbook(tab, guestbook_after([Invitation { meal: :feast, seed: 1 }], turns))
  tab.reload()
  expect tab.is_visible("Request 2 of 3")
  (tab, window)
}

// Whether all of an entry shows, clear of the bookmarks and of the notebook's edges.
fn can_be_read(tab: BrowserTab, entry: Str, window: BoundingBox) -> Bool {
  box = tab.bounding_box(css(entry))
  [window, tab.bounding_box(css("#notebook"))].all(frame => is_inside(box, frame, slack: 0.0))
    and not box.overlaps(tab.bounding_box(css(".bookmarks")))
}

const first_remark = ".remarks .entry:first-child"
const latest_sentence = ".answers .entry:last-child"

test "on a phone, one tap shows the notebook, and another the rail as it was" {
  set_time_limit(2m)
  (tab, window) = late_in_a_feast(each(320, 390, 820))
  compose(tab, "bri dro fra")
  tab.scroll_by(css("#rail"), 0.0, each(0.0, 150.0))
  rail = tab.bounding_box(css("#rail"))
  expect is_inside(tab.bounding_box("See the notebook"), window, slack: 0.0)
  expect not can_be_read(tab, first_remark, window)
  tab.tap("See the notebook")
  expect can_be_read(tab, first_remark, window)
  expect not is_inside(tab.bounding_box(css("#rail")), window, slack: 0.0)
  expect not tab.overflows_horizontally(css(".bookmarks"))
  expect not tab.overflows_horizontally(css("html"))
  for (label, entry) in [
    ("Latest", latest_sentence),
    ("Remarks", first_remark),
    ("Latest", latest_sentence),
  ] {
    tab.tap(label)
    expect can_be_read(tab, entry, window)
    expect is_inside(tab.bounding_box("Back to the rail"), window, slack: 0.0)
  }

  tab.tap("Back to the rail")
  expect tab.bounding_box(css("#rail")) == rail and on_rail(tab) == "bri dro fra"
  expect not tab.overflows_horizontally(css("html"))
}

test "on a desktop, one click shows the remarks, and another the latest sentence" {
  (tab, window) = late_in_a_feast(1280)
  expect not tab.is_visible("See the notebook") and not tab.is_visible("Back to the rail")
  expect not can_be_read(tab, first_remark, window)
  expect is_inside(tab.bounding_box("Remarks"), window, slack: 0.0)
  tab.click("Remarks")
  expect can_be_read(tab, first_remark, window) and not can_be_read(tab, latest_sentence, window)
  tab.click("Latest")
  expect can_be_read(tab, latest_sentence, window)

  // The notebook still turns to each new sentence by itself.
  tab.click("Remarks")
  say(tab, "bri")
  expect tab.count(css(".answers .entry")) == 2 and can_be_read(tab, latest_sentence, window)
}

test "on a desktop, a guess picker covers none of the notebook, wherever it's opened from" {
  set_time_limit(2m)
  (tab, _) = late_in_a_feast(1280)
  (width, height) = each((1280, 800), (1060, 600), (1920, 1080))
  window = resize(tab, width, height)
  openers = [8, 10, 16, 20].map(place => ".rack li:nth-child({place}) .guess")
    + [first_remark, ".experiments .entry:nth-child(10)", latest_sentence].flat_map(entry => [
      "{entry} .word:first-child .picker",
      "{entry} .word:last-child .picker",
    ])
  for opener in openers {
    tab.click(css(opener))
    picker = tab.bounding_box(css(".guesses"))
    expect not picker.overlaps(tab.bounding_box(css("#binder")))
    expect is_inside(picker, window, slack: 0.0)
    tab.press("escape")
  }
}
