// What the picture and its caption show, as the waiter acts a sentence out.
import test_tabs { css, wait }
import ./playing { caption, compose, drawn_in, first_table, say, sit_down, x_of }

with test_tabs

test "the waiter brings, swaps and pours, and the picture shows it" {
  tab = sit_down()
  expect drawn_in(tab, ".scene") == first_table
  say(tab, "jom pim gul tam nok yub")
  expect caption(tab) == "He brings the red cup to the Fox."
  say(tab, "kel gul sib fip pim yub")
  expect caption(tab) == "He swaps the blue jug with the yellow cup."
  say(tab, "wum ruk yub mub wum pim gul")
  expect caption(tab) == "He pours the blue cup into the blue bowl."
  expect drawn_in(tab, ".scene")
    == "Fox: full blue bowl, Fox: red cup, Owl: full yellow bowl, Owl: blue jug, Hare: full yellow cup, Hare: blue cup"
}

test "each guest sits behind their own name" {
  tab = sit_down()
  expect tab.texts(css(".place-name")) == ["Fox", "Bear", "Owl", "Hare"]
  for seat, guest in ["fox", "bear", "owl", "hare"] {
    expect 240.0 * F64(seat) < x_of(tab, "g:has(> .seated.{guest})") < 240.0 * F64(seat + 1)
    expect x_of(tab, "g:has(> .blinking.{guest})") == x_of(tab, "g:has(> .seated.{guest})")
  }
}

// In a drawing, whatever comes later covers what came before.
test "his arm passes behind the Hare's head when he serves there" {
  tab = sit_down()
  compose(tab, "wum pim gul mub wum kel yub")
  tab.click("Say it")
  wait(1.6s)
  hare = tab.bounding_box(css(".scene .head.hare"))
  expect tab.bounding_boxes(css(".sleeve")).any(sleeve => sleeve.overlaps(hare))
  expect tab.count(css(".scene > :has(.head.hare) ~ * .sleeve")) == 0
  expect tab.count(css(".scene > :has(.seated.hare) ~ * .sleeve")) == 1
}

test "he points to all the bowls, and moves nothing" {
  tab = sit_down()
  say(tab, "ruk gul tam teg yub")
  expect caption(tab) == "He points to the blue bowl and the yellow bowl, and moves nothing."
  expect drawn_in(tab, ".scene") == first_table
  expect tab.count(css(".marker")) == 2
  for bowl in ["[data-dish='blue bowl']", "[data-dish='yellow bowl']"] {
    expect x_of(tab, ".marker{bowl}") == x_of(tab, ".dish{bowl}")
  }
}

test "he says what he looked for, and names what goes before where it goes" {
  tab = sit_down()
  say(tab, "jom kel gul tam nok yub")
  expect caption(tab) == "He looks for the red jug, and finds none."
  say(tab, "jom kel yub sib jom kel gul")
  expect caption(tab) == "He looks for the red jug, and finds none."
  say(tab, "jom ruk yub sib jom kel gul")
  expect caption(tab) == "He looks for the red jug and the red bowl, and finds neither."
  expect tab.is_visible("3 experiments left") and tab.count(css(".rack .tile")) == 15
}

test "left alone, he acts the sentence out before the caption tells" {
  tab = sit_down()
  compose(tab, "jom pim gul tam nok yub")
  tab.click("Say it")
  expect caption(tab) == "You say jom pim gul tam nok yub"
  expect drawn_in(tab, ".scene") == first_table
  wait(4s)
  expect caption(tab) == "He brings the red cup to the Fox."
}

test "a sentence spoken while he's still busy isn't lost" {
  tab = sit_down()
  for sentence in ["jom pim gul tam nok yub", "kel gul tam teg yub"] {
    compose(tab, sentence)
    tab.click("Say it")
  }

  wait(5s)
  expect drawn_in(tab, ".scene").starts_with("Fox: blue bowl, Fox: red cup, Bear: blue jug, Owl")
}

test "with reduced motion, the table changes in one step" {
  tab = sit_down()
  tab.set_reduced_motion(true)
  compose(tab, "jom pim gul tam nok yub")
  tab.click("Say it")
  wait(900ms)
  expect drawn_in(tab, ".scene") == first_table
  wait(200ms)
  expect drawn_in(tab, ".scene").starts_with("Fox: blue bowl, Fox: red cup, Owl")
}
