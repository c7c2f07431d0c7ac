// "How to play".
import test_tabs { css }
import ./playing { sit_down }

with test_tabs

test "the rules can be read again at the table" {
  tab = sit_down()
  tab.click("How to play")
  expect tab.is_visible("You did say you were fluent.")
  tab.click("Back to the table")
  expect not tab.is_visible("You did say you were fluent.")
}

test "only a feast's help explains owners" {
  meal = each("supper", "banquet", "feast")
  tab = sit_down(invitation: "{meal}-1")
  tab.click("How to play")
  expect tab.has_text(css("dialog"), "in front of the Fox just then") == (meal == "feast")
}
