import test_tabs { css, open_tab, role, wait }
import ./playing { caption, drawn_in, first_table, say, sit_down }

with test_tabs

test "each meal starts with its own allowance, remarks and tiles" {
  (button, allowance, remarks, tiles) = each(
    ("Sit down to supper", "6 experiments left", 5, 15),
    ("Sit down to dinner", "8 experiments left", 3, 15),
    ("Sit down to the banquet", "10 experiments left", 4, 17),
    ("Sit down to the feast", "12 experiments left", 4, 20),
  )
  tab = open_tab("/")
  tab.click(button)
  tab.reload()
  expect tab.is_visible(allowance)
  expect tab.count(css(".remarks .entry")) == remarks and tab.count(css(".rack .tile")) == tiles
}

test "the guests' remarks play one after another, and leave the table for the player" {
  tab = open_tab("/?invitation=supper-1")
  tab.set_frame_rate(5)
  tab.click("Accept the invitation")
  expect caption(tab) == "Earlier, the Fox said fip pim gul tam bok yub"
  wait(6s)
  expect caption(tab) == "Earlier, the Owl said fip pim gul tam zeb yub"
  wait(30s)
  expect caption(tab) == "The waiter is listening." and drawn_in(tab, ".scene") == first_table
}

test "an invitation gives a friend the same language, and doesn't restart it for its sender" {
  tab = sit_down()
  say(tab, "pim")
  tab.click("Invite a friend")
  link = tab.copied() else panic("nothing was copied")
  expect link.starts_with("http") and link.ends_with("/?invitation=supper-1")
  friend = open_tab("/?invitation=supper-1", browser: "friend")
  friend.click("Accept the invitation")
  expect friend.texts(css(".remarks .word")) == tab.texts(css(".remarks .word"))
  expect friend.is_visible("6 experiments left")
  tab.visit("/?invitation=supper-1")
  expect tab.is_visible("5 experiments left")
}

test "accepting an invitation to one's own table doesn't win back an experiment" {
  tab = sit_down()
  say(tab, "pim")
  tab.visit("/?invitation=supper-1")
  tab.click("New language")
  tab.click("Return to this table")
  expect tab.is_visible("5 experiments left")
}

test "when another tab moves on, a tab that was opened by an invitation offers that table again" {
  tab = sit_down()
  say(tab, "pim")
  tab.visit("/?invitation=supper-1")
  expect tab.is_visible("5 experiments left") and tab.count(css(".lobby")) == 0
  plain = open_tab("/")
  third = open_tab("/?invitation=dinner-2")
  third.click("Accept the invitation")
  expect plain.is_visible("Overheard in Faeulanese") and plain.is_visible("8 experiments left")
  expect tab.count(css(".lobby")) == 1 and tab.is_visible("Return to this table")
}

test "another invitation can be turned down" {
  tab = sit_down()
  say(tab, "pim")
  tab.visit("/?invitation=banquet-9")
  tab.click("Back to my table")
  tab.reload()
  expect tab.is_visible("5 experiments left")
}

test "a broken invitation says so" {
  tab = open_tab("/?invitation=elevenses")
  expect tab.has_text(role(:alert), "too smudged")
}

test "an invitation with an outlandish seed can still be played" {
  tab = open_tab("/?invitation=dinner-{each("9223372036854775807", "-5")}")
  tab.click("Accept the invitation")
  tab.reload()
  expect tab.is_visible("8 experiments left")
}
