// A tile is lit by what it means, so a light that strayed into another round would translate it.
import test_tabs { BrowserTab, css, open_tab }
import ./playing { answer, compose, go_to, say, sit_down }

with test_tabs

fn lit(tab: BrowserTab) -> List<Text> { tab.texts(css(".spotlit .syllable")) }

// In dinner-2, "thi" is the cup and "rho" is to bring.
fn with_a_dinner_kept() -> BrowserTab {
  tab = sit_down(invitation: "dinner-2")
  say(tab, "thi")
  go_to(tab, "supper-1")
  tab.click("Skip")
  tab
}

test "a tile that was lit in the dictionary lights nothing at the next table" {
  set_time_limit(2m)
  tab = with_a_dinner_kept()
  answer(tab, "nok", "nok", "nok")
  (syllable, is_elsewhere) = each(("pim", false), ("tam", true))
  tab.hover(css(".words .syllable", text: syllable))
  expect lit(tab).has(syllable)
  if is_elsewhere {
    go_to(open_tab("/"), "dinner-2")
  } else {
    tab.press_in("Try another language", "enter")
    tab.press_in(css(".tables li > .plain", showing: "dinner"), "enter")
  }

  expect tab.is_visible("7 experiments left") and lit(tab) == []
  tab.hover(css(".rack .tile", text: "thi"))
  expect lit(tab) == ["thi", "thi"]
}

test "the keyboard doesn't stay on the tile that means the same, when another tab changes tables" {
  tab = with_a_dinner_kept()
  tab.focus(css(".rack .tile", text: "tam"))
  go_to(open_tab("/"), "dinner-2")
  expect tab.is_visible("7 experiments left")
  expect tab.texts(css(".rack :focus")) == [] and lit(tab) == []
}

test "a tile that leaves the rail from under the pointer doesn't stay lit" {
  tab = sit_down()
  compose(tab, "pim tam")
  tab.hover(css(".sentence .glossed", text: "tam"))
  expect lit(tab).has("tam")
  tab.press("backspace")
  expect lit(tab) == []
}
