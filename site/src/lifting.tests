// A tile that's lifted by its dots is shown in a new place before it has been put down.
import test_tabs { BrowserTab, css }
import ./playing { caption, compose, face_the_host, say, seen_on_rail, sit_down }

with test_tabs

fn nudge(tab: BrowserTab, syllable: Str, arrow: Str) {
  tab.click("Move {syllable}")
  tab.press(arrow)
}

test "the host judges the order that's shown, whether or not the tile was put down" {
  tab = sit_down()
  face_the_host(tab)
  compose(tab, "ruk wum gul tam nok yub")
  nudge(tab, "ruk", "right")
  if each(false, true) { tab.press("enter") }
  expect seen_on_rail(tab) == "wum ruk gul tam nok yub"
  say(tab, "")
  expect tab.texts(css(".verdict b")) == ["Right."]
  expect tab.texts(css(".answers .syllable")).join(" ") == "wum ruk gul tam nok yub"
}

test "an experiment is heard with the lifted tile where it's shown" {
  tab = sit_down()
  compose(tab, "pim jom gul tam nok yub")
  nudge(tab, "jom", "left")
  say(tab, "")
  expect caption(tab) == "He brings the red cup to the Fox."
  expect tab.is_visible("5 experiments left")
}

test "Escape puts a lifted tile back, and he hears it there" {
  tab = sit_down()
  compose(tab, "pim jom gul tam nok yub")
  nudge(tab, "jom", "left")
  tab.press("escape")
  expect seen_on_rail(tab) == "pim jom gul tam nok yub"
  say(tab, "")
  expect caption(tab) == "He follows 1 tile, and then he’s lost."
}

test "Backspace takes the last tile that's shown, and Escape still puts the lifted one back" {
  tab = sit_down()
  (sentence, shown, shortened, put_back) = each(
    ("pim gul tam", "pim tam gul", "pim tam", "pim tam"),
    ("pim tam gul", "tam pim gul", "tam pim", "pim tam"),
  )
  compose(tab, sentence)
  nudge(tab, "tam", "left")
  expect seen_on_rail(tab) == shown
  tab.press("backspace")
  expect seen_on_rail(tab) == shortened
  tab.press("escape")
  expect seen_on_rail(tab) == put_back
}
