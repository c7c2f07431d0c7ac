import test_tabs { css, role }
import ./meal { Meal }
import ./playing { caption, compose, note, say, sit_down }
import ./round { Round }

with test_tabs

test "a guess shows wherever its tile does, survives a reload, and can be rubbed out" {
  tab = sit_down()
  note(tab, "ruk", "bowl")
  tab.reload()
  compose(tab, "ruk pim")
  expect tab.texts(css(".notebook .gloss")) == ["bowl", "bowl"]
  expect tab.texts(css(".sentence .gloss")) == ["bowl"]
  expect tab.texts(css(".rack .noted")) == ["bowl"]
  note(tab, "ruk", "no idea")
  expect tab.count(css(".gloss")) == 0
}

test "a guess can be made from the notebook" {
  tab = sit_down()
  tab.click(css(".notebook .picker", text: "bok"))
  tab.click(role(:option, "Hare"))
  expect tab.texts("Note on bok") == ["Hare"]
}

test "a wrong guess is kept as it is, and doesn't change what the tile means" {
  tab = sit_down()
  note(tab, "nok", "Bear")
  say(tab, "jom pim gul tam nok yub")
  expect caption(tab) == "He brings the red cup to the Fox."
  expect tab.texts(css(".experiments .gloss")) == ["Bear"]
}

test "resting on a tile lights it up in each sentence" {
  tab = sit_down()
  tab.hover(css(".rack .tile", text: "tam"))
  expect tab.texts(css(".notebook .spotlit")) == ["tam", "tam", "tam"]
}

test "a tile that's taken off the rail doesn't stay lit" {
  tab = sit_down()
  compose(tab, "tam pim")
  tab.hover(css(".sentence .glossed", text: "tam"))
  expect tab.count(css(".notebook .spotlit")) == 3
  tab.click("Remove tam")
  expect tab.count(css(".spotlit")) == 0
}

test "at a banquet, noting one family's ending leaves that meaning open for the other's" {
  tab = sit_down(invitation: "banquet-1")
  note(tab, "ven", "-what")
  tab.click("Note on oru")
  expect tab.count(css(".choice")) == 16 and tab.texts(css(".choice.taken")) == []
}

test "right notes never gray out a right guess, and in the end they gray out all the others" {
  set_time_limit(2m)
  meal = each(Meal.supper, Meal.banquet)
  language = Round(meal, 1).language
  tab = sit_down(invitation: "{meal.name}-1")
  rack = language.rack()
  for i, tile in rack {
    tab.click("Note on {language.syllable(tile)}")
    grayed = tab.texts(css(".choice.taken"))
    expect not grayed.has(gloss(tile))
    if i == rack.size - 1 { expect grayed.size == 14 }
    tab.click(role(:option, gloss(tile)))
  }
}

test "tabbing to a tile lights it up too" {
  tab = sit_down()
  tab.press_in("Note on sib", "tab")
  expect tab.is_focused(css(".rack .tile", text: "tam"))
  expect tab.texts(css(".notebook .spotlit")) == ["tam", "tam", "tam"]
}

test "Tab lights up each tile of the rack in turn, and none once it has left" {
  tab = sit_down()
  overheard = tab.texts(css(".notebook .syllable"))
  tab.focus(css(".rack li:first-child .tile"))
  for syllable in tab.texts(css(".rack .tile")) {
    // Each tile has two stops: itself, and its note.
    for _ in 0..2 {
      expect tab.texts(css(".notebook .spotlit")) == overheard.filter(word => word == syllable)
      tab.press("tab")
    }
  }

  expect tab.is_focused("Face the host") and tab.count(css(".spotlit")) == 0
}
