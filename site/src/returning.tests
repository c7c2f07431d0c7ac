// Each round keeps its own evening, however the player moves between them.
import test_tabs { BrowserTab, css, open_tab }
import ./playing { answer, drawn_in, go_to, note, on_rail, say, sit_down }

with test_tabs

fn written(tab: BrowserTab, part: Str) -> List<Text> {
  List.filled_by(tab.count(css("{part} .entry")), i => {
    tab.texts(css("{part} .entry:nth-child({i + 1}) .syllable")).join(" ")
  })
}

test "an evening is just as it was left, after a visit to a friend's table" {
  tab = sit_down()
  say(tab, "jom pim gul tam nok yub")
  say(tab, "pim")
  note(tab, "pim", "cup")
  tab.visit("/?invitation=dinner-2")
  tab.click("Accept the invitation")
  expect tab.is_visible("8 experiments left")
  say(tab, "thi")
  tab.visit("/?invitation=supper-1")
  expect not tab.is_visible("Accept the invitation")
  tab.click("Return to this table")
  for _ in 0..2 {
    expect tab.is_visible("4 experiments left") and tab.texts("Note on pim") == ["cup"]
    expect written(tab, ".experiments") == ["jom pim gul tam nok yub", "pim"]
    expect drawn_in(tab, ".scene").starts_with("Fox: blue bowl, Fox: red cup, Owl")
    expect not tab.is_visible("Skip") and on_rail(tab) == ""
    tab.reload()
  }
}

test "a finished evening isn't lost, and can't be played again" {
  tab = sit_down()
  answer(tab, "wum ruk gul tam nok yub", "pim", "pim")
  go_to(tab, "dinner-2")
  go_to(tab, "supper-1")
  expect tab.is_visible("1 of 3 requests met") and tab.count(css(".dictionary")) == 1
}
