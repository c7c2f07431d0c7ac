import test_tabs { becomes_true, css, open_tab }
import ./measuring { expect_no_overlaps }
import ./playing {
  choose, compose, face_the_host, go_to, note, on_rail, say, sit_down, table_rows,
  with_finished_banquets,
}

with test_tabs

test "there's no list until an evening is kept" {
  tab = open_tab("/")
  expect not tab.is_visible("Your tables")
  go_to(tab, "supper-1")
  tab.click("New language")
  expect not tab.is_visible("Your tables")
  tab.click("Back to my table")
  note(tab, "pim", "cup")
  tab.click("New language")
  expect tab.is_visible("Your tables")
    and table_rows(tab) == ["Tammubian supper 6 experiments left"]
}

test "the table that was last sat at is listed first" {
  tab = sit_down()
  say(tab, "jom pim gul tam nok yub")
  say(tab, "pim")
  go_to(tab, "dinner-2")
  say(tab, "thi")
  go_to(tab, "supper-1")
  tab.click("New language")
  (supper, dinner) = ("Tammubian supper 4 experiments left", "Faeulanese dinner 7 experiments left")
  expect table_rows(tab) == [supper, dinner]
  choose(tab, "Faeulanese")
  expect tab.is_visible("7 experiments left") and not tab.is_visible("Skip")
  tab.click("New language")
  expect table_rows(tab) == [dinner, supper]
}

test "a rail is left behind at its table, but not by choosing the table that it's on" {
  tab = sit_down()
  say(tab, "pim")
  go_to(tab, "dinner-2")
  say(tab, "thi")
  compose(tab, "sho rho")
  for (name, rail) in [("Faeulanese", "sho rho"), ("Tammubian", ""), ("Faeulanese", "")] {
    tab.click("New language")
    choose(tab, name)
    expect on_rail(tab) == rail
  }
}

test "a wrong answer stands on coming back, and a finished evening shows its score" {
  tab = sit_down()
  face_the_host(tab)
  say(tab, "wum ruk gul tam nok yub")
  tab.click("Next request")
  say(tab, "pim")
  go_to(tab, "dinner-2")
  tab.click("New language")
  expect table_rows(tab) == ["Tammubian supper Request 2 of 3"]
  choose(tab, "Tammubian")
  expect tab.texts(css(".verdict b")) == ["Wrong."] and tab.count(css(".rack .tile:enabled")) == 0
  tab.click("Next request")
  say(tab, "fip ruk gul mub jom pim yub")
  for label in ["Finish the meal", "New language", "Sit down to dinner", "New language"] {
    tab.click(label)
  }

  expect table_rows(tab) == ["Tammubian supper 2 of 3 requests met"]
  choose(tab, "Tammubian")
  expect tab.texts(css(".report small")) == ["2 of 3 requests met"]
  expect tab.is_visible("A little Tammubian")
}

test "five tables are listed, and a button shows the rest" {
  set_time_limit(2m)
  tab = open_tab("/")
  var rows = List<Text>()
  for seed in 1..=7 {
    go_to(tab, "supper-{seed}")
    say(tab, tab.texts(css(".rack .tile"))[0])
    rows.insert(0, "{Round(:supper, seed).language.name} supper 5 experiments left")
    tab.click("New language")
    expect table_rows(tab) == rows[..min(seed, 5)]
    expect tab.count(css(".tables > button")) == (if seed > 5 { 1 } else { 0 })
  }

  tab.press_in("Show 2 more", "enter")
  expect table_rows(tab) == rows and tab.count(css(".tables > button")) == 0
  tab.press("enter")
  expect tab.is_visible("Overheard in {Round(:supper, 2).language.name}")
}

test "the list fits the window, and no row's words run together" {
  set_time_limit(2m)
  tab = with_finished_banquets(6)
  tab.resize(each(320, 660, 1100), 800)
  tab.click("New language")
  parts = ".meals, .tables :is(h2, b, i, .standing, svg, .remove), .tables > button"
  boxes = tab.bounding_boxes(css(parts))
  expect boxes.size == 5 * 4 + 4 + 3
  expect_no_overlaps(boxes)
  expect not tab.overflows_horizontally(css("html"))
  expect not tab.overflows_horizontally(css(".tables ul"))
}

test "with 200 finished banquets, five are drawn at first, and then all of them" {
  set_time_limit(2m)
  tab = with_finished_banquets(200)
  go_to(tab, "supper-1")
  say(tab, "pim")
  tab.click("New language")
  expect table_rows(tab).size == 5 and table_rows(tab)[0] == "Tammubian supper 5 experiments left"
  tab.click("Show 196 more")
  expect becomes_true(2s, () => table_rows(tab).size == 201)
  expect table_rows(tab)[199] == "Quonimian state banquet 0 of 3 requests met"
  expect tab.count(css(".tables > button")) == 0
}
