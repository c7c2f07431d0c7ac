import test_tabs { css, role }
import ./meal { Meal }
import ./playing { caption, compose, note, say, sit_down }
import ./round { Round }

with test_tabs

test "a guess shows wherever its tile does, survives a reload, and can be rubbed out" {
  tab = sit_down()
  note(tab, "ruk", "bowl")
  tab.reload()
  compose(tab, "ruk pim")
  expect tab.texts(css(".notebook .gloss")) == ["bowl", "bowl"]
  expect tab.texts(css(".sentence .gloss")) == ["bowl"]
  expect tab.texts(css(".rack .noted")) == ["bowl"]
  note(tab, "ruk", "no idea")
  expect tab.count(css(".gloss")) == 0
}

test "a guess can be made from the notebook" {
  tab = sit_down()
  tab.click(css(".notebook .picker", text: "bok"))
  tab.click(role(:option, "Hare"))
  expect tab.texts("Note on bok") == ["Hare"]
}

test "a wrong guess is kept as it is, and doesn't change what the tile means" {
  tab = sit_down()
  note(tab, "nok", "Bear")
  say(tab, "jom pim gul tam nok yub")
  expect caption(tab) == "He brings the red cup to the Fox."
  expect tab.texts(css(".experiments .gloss")) == ["Bear"]
}

test "at a banquet, noting one family's ending leaves that meaning open for the other's" {
  tab = sit_down(invitation: "banquet-1")
  note(tab, "ven", "-what")
  tab.click("Note on oru")
  expect tab.count(css(".choice")) == 16 and tab.texts(css(".choice.taken")) == []
}

test "right notes never gray out a right guess, and in the end they gray out all the others" {
  set_time_limit(2m)
  meal = each(Meal.supper, Meal.banquet)
  language = Round(meal, 1).language
  tab = sit_down(invitation: "{meal.name}-1")
  rack = language.rack()
  for i, tile in rack {
    tab.click("Note on {language.syllable(tile)}")
    grayed = tab.texts(css(".choice.taken"))
    expect not grayed.has(gloss(tile))
    if i == rack.size - 1 { expect grayed.size == 14 }
    tab.click(role(:option, gloss(tile)))
  }
}

test "only a feast's picker has an owner, full and empty" {
  meal = each("supper", "banquet", "feast")
  tab = sit_down(invitation: "{meal}-1")
  tab.click(css(".rack li:first-child .guess"))
  extras: List<Text> = if meal == "feast" { ["-’s", "full", "empty"] } else { [] }
  expect tab.texts(css(".choice:has(.pictogram svg)"))[14..] == ["-where"] + extras
}
