// The rules prove that every request has a sentence. These tests see that the page can say it.
import test_tabs { BrowserTab, css, open_tab }
import ./meal { Meal }
import ./playing {
  answer, caption, choose, compose, face_the_host, go_to, note, on_rail, say, sit_down,
}
import ./round { Round }

with test_tabs

fn spelled(sentence: [Tile], round: Round) -> Text {
  sentence.map(tile => "{round.language.syllable(tile)}").join(" ")
}

test "each of a banquet's tiles is on the rack, and is spoken as itself" {
  tab = sit_down(invitation: "banquet-1")
  (first, rest) = ("ael dai eth fae ith lir mae nim oru", "quo rho sho syl thi ula ven wyn")
  expect tab.texts(css(".rack .tile")).join(" ") == "{first} {rest}"
  for half in [first, rest] {
    compose(tab, half)
    expect on_rail(tab) == half
    say(tab, "")
  }

  expect tab.texts(css(".experiments .syllable")).join(" ") == "{first} {rest}"
}

// In banquet-1 the cup takes "ven" and "ula", where the bowl and the jug take "oru" and "ael".
test "the second family's endings can be borrowed, and the first's won't do instead" {
  tab = sit_down(invitation: "banquet-1")
  tab.click("Borrow remark 4")
  expect on_rail(tab) == "eth ven dai ven mae eth ula sho ula"
  say(tab, "")
  expect caption(tab)
    == "He would pour the yellow cup into the blue cup, but there’s nothing to pour."
  say(tab, "eth oru dai oru mae eth ael sho ael")
  expect caption(tab) == "He follows 1 tile, and then he’s lost."
}

test "a banquet can be won with both pairs of endings" {
  tab = sit_down(invitation: "banquet-1")
  answer(
    tab,
    "syl oru sho oru nim rho ael",
    "eth ven ith ven wyn eth ula sho ula",
    "fae ael ith ael mae fae oru sho oru",
  )
  expect tab.texts(css(".report small")) == ["3 of 3 requests met"]
}

test "the sentence that the rules promise meets each request on the page" {
  set_time_limit(2m)
  (meal, seed) = (each(Meal.all), each(3, 4))
  round = Round(meal, seed)
  sentences = round.requests.map(request => spelled(request.solution, round))
  tab = sit_down(invitation: "{meal.name}-{seed}")
  answer(tab, sentences[0], sentences[1], sentences[2])
  expect tab.texts(css(".report small")) == ["3 of 3 requests met"]
}

test "a note in another tab leaves the sentence on the rail" {
  (tab, other) = (sit_down(), open_tab("/"))
  compose(tab, "jom pim gul")
  note(other, "pim", "cup")
  expect on_rail(tab) == "jom pim gul" and tab.texts(css(".sentence .gloss")) == ["cup"]
}

type Errand = note | rub_out | reload | replay | read_rules | invite | look_at_meals | put_off_host

fn run(errand: Errand, tab: BrowserTab) {
  match errand {
    :note => note(tab, "ruk", "bowl")
    :rub_out => note(tab, "pim", "no idea")
    :reload => tab.reload()
    :replay => tab.click("Replay remark 2")
    :read_rules => for label in ["How to play", "Back to the table"] { tab.click(label) }
    :invite => tab.click("Invite a friend")
    :look_at_meals => for label in ["New language", "Back to my table"] { tab.click(label) }
    :put_off_host => for label in ["Face the host", "Not yet"] { tab.click(label) }
  }
}

test "nothing that leaves the turn unspent, in this tab or another, disturbs the rail" {
  set_time_limit(2m)
  (errand, is_elsewhere) = (each(Errand.all), each(false, true))

  // The rail isn't saved, so it doesn't outlast its own tab's reload.
  if errand == :reload and not is_elsewhere { return }
  (tab, other) = (sit_down(), open_tab("/"))
  note(tab, "pim", "cup")
  compose(tab, "jom pim gul")
  run(errand, if is_elsewhere { other } else { tab })
  expect on_rail(tab) == "jom pim gul"
}

test "the rail is cleared once its turn has gone, whichever tab moved on" {
  set_time_limit(2m)
  (tab, other) = (sit_down(), open_tab("/"))
  compose(tab, "jom pim gul")
  mover = if each(false, true) { other } else { tab }
  match each("speak", "face the host", "leave") {
    "speak" => say(mover, "pim")
    "face the host" => face_the_host(mover)
    else => for label in ["New language", "Sit down to supper"] { mover.click(label) }
  }

  expect tab.count(css(".prompt")) == 1 and on_rail(tab) == ""
}

test "a rail is left behind at its table, but not by choosing the table that it's on" {
  tab = sit_down()
  say(tab, "pim")
  go_to(tab, "dinner-2")
  say(tab, "thi")
  compose(tab, "sho rho")
  for (name, rail) in [("Faeulanese", "sho rho"), ("Tammubian", ""), ("Faeulanese", "")] {
    tab.click("New language")
    choose(tab, name)
    expect on_rail(tab) == rail
  }
}

test "keys reach the rail only once whatever was open over the page has closed" {
  set_time_limit(2m)
  tab = sit_down()
  compose(tab, "jom pim gul")
  for click in each<List<Text>>(
    ["How to play"],
    ["Face the host"],
    ["Note on pim"],
    [css(".notebook .picker", text: "bok")],
    ["Note on pim", css(".question")],
  ) {
    tab.click(click)
  }

  for key in ["backspace", "delete", "b", "backspace", "down", "home", "backspace", "escape"] {
    tab.press(key)
    expect on_rail(tab) == "jom pim gul"
  }

  tab.press("backspace")
  expect on_rail(tab) == "jom pim"
}

test "the empty rail says what's expected at each stage" {
  tab = sit_down()
  expect tab.texts(css(".prompt"))
    == ["Pick tiles below. Here you can drag them into order, or click one to take it back."]
  for _ in 0..6 { say(tab, "pim") }
  expect tab.texts(css(".prompt"))
    == ["That was your last experiment. Finish your notes, and face the host."]
  tab.click("Face the host")
  expect tab.texts(css(".prompt")) == ["Choose your words. You have one sentence for this request."]
  expect caption(tab) == "The table has been laid afresh. Everyone is looking at you."
  say(tab, "pim")
  expect tab.texts(css(".prompt")) == ["You’ve had your say on this request."]
}
