// Taking turns on the page, and playing a round to its end.
import test_tabs { css, open_tab }
import ./grammar { Tile }
import ./meal { Meal }
import ./playing { answer, compose, drawn_in, on_rail, say, sit_down }
import ./round { Round }

with test_tabs

test "a double click spends one experiment, and a reload doesn't give it back" {
  tab = sit_down()
  compose(tab, "jom pim gul tam nok yub")
  tab.double_click("Say it")
  tab.reload()
  expect tab.is_visible("5 experiments left")
  expect drawn_in(tab, ".scene").starts_with("Fox: blue bowl, Fox: red cup, Owl")
}

test "two tabs share one allowance" {
  (tab, other) = (sit_down(), open_tab("/"))
  compose(other, "bok")
  for _ in 0..6 { say(tab, "pim") }
  expect other.is_visible("0 experiments left") and on_rail(other) == ""
}

test "a banquet can be won with both pairs of endings" {
  tab = sit_down(invitation: "banquet-1")
  answer(
    tab,
    "syl oru sho oru nim rho ael",
    "eth ven ith ven wyn eth ula sho ula",
    "fae ael ith ael mae fae oru sho oru",
  )
  expect tab.texts(css(".report small")) == ["3 of 3 requests met"]
}

fn spelled(sentence: [Tile], round: Round) -> Text {
  sentence.map(tile => "{round.language.syllable(tile)}").join(" ")
}

// The rules prove that every request has a sentence. This sees that the page can say it.
test "the sentence that the rules promise meets each request on the page" {
  set_time_limit(2m)
  (meal, seed) = (each(Meal.all), each(3, 4))
  round = Round(meal, seed)
  sentences = round.requests.map(request => spelled(request.solution, round))
  tab = sit_down(invitation: "{meal.name}-{seed}")
  answer(tab, sentences[0], sentences[1], sentences[2])
  expect tab.texts(css(".report small")) == ["3 of 3 requests met"]
}
