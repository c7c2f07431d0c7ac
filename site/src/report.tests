import test_tabs { BrowserTab, css }
import ./playing { answer, caption, face_the_host, note, say, sit_down }

with test_tabs

test "three right answers win, and another language starts without a question" {
  tab = sit_down()
  answer(
    tab,
    "wum ruk gul tam nok yub",
    "jom ruk gul sib fip ruk yub",
    "fip ruk gul mub jom pim yub",
  )
  expect tab.texts(css(".report small")) == ["3 of 3 requests met"]
  expect tab.count(css(".solution")) == 0
  expect tab.count(css(".interpreter")) == 1 and tab.count(css(".confetti")) > 0
  tab.click("Try another language")
  tab.click("Sit down to dinner")
  expect tab.is_visible("8 experiments left")
}

// Answers the three requests, and returns what the host said to each.
fn verdicts_on(tab: BrowserTab, sentences: [Str]) -> List<Text> {
  face_the_host(tab)
  var verdicts = List<Text>()
  for course, sentence in sentences {
    say(tab, sentence)
    verdicts += tab.texts(css(".verdict"))
    tab.click(if course == 2 { "Finish the meal" } else { "Next request" })
  }

  verdicts
}

test "the host praises each right answer, and the keyboard goes on to the interpreter's report" {
  tab = sit_down()
  right = ["wum ruk gul tam nok yub", "jom ruk gul sib fip ruk yub", "fip ruk gul mub jom pim yub"]
  expect verdicts_on(tab, right) == [
    "Right. “Splendid. And such an accent!”",
    "Right. “Exactly so. Where did you study?”",
    "Right. “Like a native!”",
  ]
  expect tab.is_focused(css(".report h2", showing: "The interpreter returns"))
  expect tab.texts(css(".judgment"))
    == ["“Nobody even noticed that I was gone. I may go back to bed.”"]
  expect caption(tab) == "A flutter at the window. The interpreter is feeling better."
}

test "the host regrets each wrong answer, and a friend can be challenged to do better" {
  tab = sit_down()
  expect verdicts_on(tab, ["pim", "pim", "pim"]) == [
    "Wrong. “Ah. That isn’t what I asked for.”",
    "Wrong. “A regional dialect, perhaps?”",
    "Wrong. “How very… original.”",
  ]
  expect tab.texts(css(".judgment"))
    == ["“I hear you’ve invented a language of your own. Allow me to explain ours.”"]
  tab.click("Challenge a friend")
  expect tab.copied() is some(link) and link.ends_with("/?invitation=supper-1")
  expect tab.is_visible("Link copied. Whoever opens it gets this same language.")
}

test "a missed request is shown with a sentence that would have met it" {
  tab = sit_down()
  answer(tab, "wum ruk gul tam nok yub", "jom ruk gul sib fip ruk yub", "pim")
  tab.reload()
  expect tab.texts(css(".report small")) == ["2 of 3 requests met"]
  expect tab.has_text(css(".judgment"), "Only one slip?")
  expect tab.count(css(".interpreter")) == 1 and tab.count(css(".confetti")) == 0
  expect tab.texts(css(".solution .syllable")).join(" ") == "fip ruk gul mub jom pim yub"
}

test "the dictionary gives every word, and marks the player's notes" {
  tab = sit_down()
  note(tab, "pim", "cup")
  note(tab, "yub", "-where")
  note(tab, "nok", "Bear")
  answer(tab, "nok", "pim", "pim")
  expect tab.texts(css(".words .syllable")).join(" ")
    == "tam sib mub pim ruk kel jom wum fip nok teg zeb bok gul yub"
  expect tab.texts(css(".words .gloss")).join(" ")
    == "bring swap pour cup bowl jug red blue yellow Fox Bear Owl Hare -what -where"
  expect tab.texts(css(".words .noted")) == ["✓", "not Bear", "✓"]
  expect tab.texts(css(".dictionary small")) == ["Your notes had 2 of 15 right"]
  expect tab.texts(css(".answers .gloss")) == ["Fox", "cup", "cup"]
  expect tab.texts(css(".primer li")) == [
    "The verb goes between the two phrases. Either phrase may lead.",
    "A color goes before its noun, and one ending follows the pair.",
    "The endings are “gul” for what goes, and “yub” for where it goes.",
  ]
}

test "a banquet's dictionary has both families, and a note on either ending can be right" {
  tab = sit_down(invitation: "banquet-1")
  note(tab, "ven", "-what")
  note(tab, "ula", "-what")
  answer(tab, "syl oru sho oru nim rho ael", "eth", "eth")
  expect tab.texts(css(".report small")) == ["1 of 3 requests met"]
  expect tab.has_text(css(".judgment"), "you’re a poet")
  expect tab.texts(css(".solution .syllable")).join(" ")
    == "eth ven ith ven wyn eth ula sho ula fae oru sho oru mae fae ael ith ael"
  expect tab.texts(css(".words .syllable")).join(" ")
    == "nim wyn mae eth syl fae ith sho dai rho quo lir thi oru ael ven ula"
  expect tab.texts(css(".words .noted")) == ["✓", "not -what"]
  expect tab.texts(css(".dictionary small")) == ["Your notes had 1 of 17 right"]
  expect tab.texts(css(".primer li")) == [
    "The verb goes between the two phrases. Either phrase may lead.",
    "A color goes after its noun, and each takes the ending.",
    "The bowl, jug, Fox and Bear take “oru” for what goes, and “ael” for where it goes.",
    "The cup, Owl and Hare take “ven” for what goes, and “ula” for where it goes.",
  ]
}

test "a feast's dictionary has the three more tiles, and says where owners go" {
  tab = sit_down(invitation: "feast-1")
  answer(tab, "ket", "ket", "ket")
  expect tab.count(css(".words li")) == 20 and tab.count(css(".words .pictogram svg")) == 20
  expect tab.texts(css(".words .gloss"))[17..] == ["-’s", "full", "empty"]
  expect tab.texts(css(".words .syllable"))[17..] == ["ket", "ish", "bri"]
  expect tab.has_text(css(".primer"), "Owners go after the vessel’s ending.")
}
