import test_tabs { css, wait }
import ./playing { caption, compose, drawn_in, first_table, on_rail, say, sit_down, x_of }

with test_tabs

test "the overheard remarks are listed with what the waiter did" {
  tab = sit_down()
  expect tab.texts(css(".remarks .entry:first-child .word")).join(" ") == "fip pim gul tam bok yub"
  expect tab.texts(css(".remarks .outcome")) == [
    "He brings the yellow cup to the Hare.",
    "He brings the yellow cup to the Owl.",
    "He points to the blue bowl and the yellow bowl, and moves nothing.",
    "He swaps the blue bowl with the blue jug.",
    "He pours the red cup into the yellow cup.",
  ]
}

test "an experiment is written up once the waiter has finished" {
  tab = sit_down()
  compose(tab, "jom pim gul tam nok yub")
  tab.click("Say it")
  expect tab.count(css(".experiments .entry")) == 0
  wait(4s)
  expect tab.texts(css(".experiments .outcome")) == ["He brings the red cup to the Fox."]
}

test "the tile that lost him is marked" {
  tab = sit_down()
  say(tab, "jom pim yub tam nok gul")
  expect tab.texts(css(".experiments .outcome")) == ["He follows 3 tiles, and then he’s lost."]
  expect tab.texts(css(".stumble")) == ["tam"]
}

test "a borrowed sentence replaces what's on the rail" {
  tab = sit_down()
  compose(tab, "zeb zeb")
  tab.click("Borrow remark 1")
  expect on_rail(tab) == "fip pim gul tam bok yub"
}

test "a replay shows the table as it was, costs nothing, and then puts it back" {
  tab = sit_down()
  tab.click("Replay remark 1")
  expect caption(tab) == "Earlier, the Fox said fip pim gul tam bok yub"
  expect drawn_in(tab, ".scene") != first_table and x_of(tab, ".bubble") < 240.0
  wait(6s)
  expect drawn_in(tab, ".scene") == first_table
  expect tab.is_visible("6 experiments left")
}
