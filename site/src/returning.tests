// Each round keeps its own evening, however the player moves between them.
import random
import test_tabs { BrowserTab, css, open_tab }
import ./playing {
  answer, compose, drawn_in, face_the_host, go_to, note, on_rail, say, sit_down, written,
}

with test_tabs

test "an evening is just as it was left, after a visit to a friend's table" {
  tab = sit_down()
  say(tab, "jom pim gul tam nok yub")
  say(tab, "pim")
  note(tab, "pim", "cup")
  tab.visit("/?invitation=dinner-2")
  tab.click("Accept the invitation")
  expect tab.is_visible("8 experiments left")
  say(tab, "thi")
  tab.visit("/?invitation=supper-1")
  expect not tab.is_visible("Accept the invitation")
  tab.click("Return to this table")
  for _ in 0..2 {
    expect tab.is_visible("4 experiments left") and tab.texts("Note on pim") == ["cup"]
    expect written(tab, ".experiments") == ["jom pim gul tam nok yub", "pim"]
    expect drawn_in(tab, ".scene").starts_with("Fox: blue bowl, Fox: red cup, Owl")
    expect not tab.is_visible("Skip") and on_rail(tab) == ""
    tab.reload()
  }
}

test "a note, or having faced the host, is also worth keeping" {
  tab = sit_down()
  if each(true, false) { note(tab, "pim", "cup") } else { face_the_host(tab) }
  tab.click("New language")
  tab.click("Sit down to dinner")
  expect tab.is_visible("8 experiments left") and tab.count(css(".experiments .entry")) == 0
  tab.visit("/?invitation=supper-1")
  expect tab.is_visible("Return to this table")
}

test "a finished evening isn't lost, and can't be played again" {
  tab = sit_down()
  answer(tab, "wum ruk gul tam nok yub", "pim", "pim")
  go_to(tab, "dinner-2")
  go_to(tab, "supper-1")
  expect tab.is_visible("1 of 3 requests met") and tab.count(css(".dictionary")) == 1
}

test "coming back stops what the waiter was doing at the other table, and clears the rail" {
  tab = sit_down()
  say(tab, "pim")
  go_to(tab, "dinner-2")
  other = open_tab("/?invitation=supper-1")
  compose(tab, "thi")
  expect tab.is_visible("Skip") and on_rail(tab) == "thi"
  other.click("Return to this table")
  expect tab.is_visible("5 experiments left") and not tab.is_visible("Skip") and on_rail(tab) == ""
}

test "a tab that hasn't heard of a move spends nothing at the new table" {
  tab = sit_down()
  go_to(tab, "dinner-2")
  say(tab, "thi")
  at_dinner = tab.stored(:local, "guestbook-2")
  go_to(tab, "supper-1")
  tab.store(:local, "guestbook-2", at_dinner, is_heard: false)
  match each("speak", "note", "face the host") {
    "speak" => for label in [css(".rack .tile", text: "pim"), "Say it"] { tab.click(label) }
    "note" => note(tab, "pim", "cup")
    else => face_the_host(tab)
  }

  expect tab.stored(:local, "guestbook-2") == at_dinner and tab.is_visible("7 experiments left")
}

test "a guess picker that's open in one tab doesn't follow another tab to the next round" {
  (tab, other) = (sit_down(), open_tab("/"))
  tab.click(each("Note on pim", css(".notebook .picker", text: "bok")))
  expect tab.count(css(".choices")) == 1
  go_to(other, "dinner-2")
  expect tab.is_visible("8 experiments left") and tab.count(css(".choices")) == 0
}

// What the player has done in one round, written down from the rules alone.
data Diary {
  code: Text,
  allowance: Int,
  experiments: List<Text> = [],
  answers: List<Text> = [],
  // How often they've gone on to the host's next request, or to the end.
  moves: Int = 0,
  guess: Text = "guess",
}

fn Diary.standing(self) -> Text {
  left = @allowance - @experiments.size
  match @moves {
    0 => "{left} {if left == 1 { "experiment" } else { "experiments" }} left"
    1..=3 => "Request {@moves} of 3"
    else => "0 of 3 requests met"
  }
}

fn Diary.speak(edit self, tab: BrowserTab, place: Int) {
  may_experiment = @moves == 0 and @experiments.size < @allowance
  if not may_experiment and @answers.size == @moves { return }
  syllable = tab.texts(css(".rack .tile"))[place]
  say(tab, syllable)
  if may_experiment { @experiments.push(syllable) } else { @answers.push(syllable) }
}

fn Diary.move_on(edit self, tab: BrowserTab) {
  if @answers.size < @moves { return }
  tab.click(css(".host button"))
  if @moves == 0 and @experiments.size < @allowance { tab.click("I’m ready") }
  @moves += 1
}

type Step = go | speak | note | move_on | reload

test "each round shows just what was done in it, however two tabs wander between rounds" {
  set_time_limit(2m)
  var rng = random.new(each(0..4))
  tabs = [sit_down(), open_tab("/")]
  var diaries: List<Diary> = [
    Diary { code: "supper-1", allowance: 6 },
    Diary { code: "supper-2", allowance: 6 },
    Diary { code: "dinner-1", allowance: 8 },
  ]
  var seat = 0
  for _ in 0..30 {
    tab = tabs[rng.below(2)]
    step = Step.all[rng.below(Step.all.size)]
    if step == :go { seat = (seat + 1 + rng.below(2)) % 3 }
    edit diary = diaries[seat]
    match step {
      :go => go_to(tab, diary.code)
      :reload => tab.reload()
      :speak | :note | :move_on if diary.moves > 3 => {}
      :speak => diary.speak(tab, rng.below(15))
      :move_on => diary.move_on(tab)
      :note => {
        diary.guess = ["cup", "Fox", "red"][rng.below(3)]
        note(tab, tab.texts(css(".rack .tile"))[0], diary.guess)
      }
    }

    for onlooker in tabs {
      expect onlooker.texts(css(".host h2, .report small")) == [diary.standing()]
      expect written(onlooker, ".experiments") == diary.experiments
      expect written(onlooker, ".answers") == diary.answers
      expect diary.moves > 3 or onlooker.texts(css(".rack .guess"))[0] == diary.guess
    }
  }
}
