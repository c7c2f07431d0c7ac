// The rack and the rail, as the player uses them on the page.
import random
import test_tabs { BrowserTab, css, open_tab }
import ./playing {
  caption, choose, compose, face_the_host, go_to, note, on_rail, say, seen_on_rail, sit_down,
}

with test_tabs

// Stringing a sentence.

test "the empty rail says what's expected at each stage" {
  tab = sit_down()
  expect tab.texts(css(".prompt"))
    == ["Pick tiles below. Here you can drag them into order, or click one to take it back."]
  for _ in 0..6 { say(tab, "pim") }
  expect tab.texts(css(".prompt"))
    == ["That was your last experiment. Finish your notes, and face the host."]
  tab.click("Face the host")
  expect tab.texts(css(".prompt")) == ["Choose your words. You have one sentence for this request."]
  expect caption(tab) == "The table has been laid afresh. Everyone is looking at you."
  say(tab, "pim")
  expect tab.texts(css(".prompt")) == ["You’ve had your say on this request."]
}

test "each of a banquet's tiles is on the rack, and is spoken as itself" {
  tab = sit_down(invitation: "banquet-1")
  (first, rest) = ("ael dai eth fae ith lir mae nim oru", "quo rho sho syl thi ula ven wyn")
  expect tab.texts(css(".rack .tile")).join(" ") == "{first} {rest}"
  for half in [first, rest] {
    compose(tab, half)
    expect on_rail(tab) == half
    say(tab, "")
  }

  expect tab.texts(css(".experiments .syllable")).join(" ") == "{first} {rest}"
}

test "tiles can be removed, reordered and cleared, and the rail holds nine" {
  tab = sit_down()
  expect tab.is_disabled("Say it")
  compose(tab, "pim gul pim tam nok")
  tab.click("Remove gul")
  tab.click("Close the gap")
  tab.press("backspace")
  expect on_rail(tab) == "pim pim tam"
  tab.press_in("Move tam", "space")
  tab.press("left")
  tab.press("space")
  expect on_rail(tab) == "pim tam pim"
  compose(tab, "bok bok bok bok bok bok")
  expect tab.count(css(".rack .tile:enabled")) == 0
  tab.click("Clear")
  expect on_rail(tab) == "" and tab.count(css(".rack .tile:enabled")) == 15
}

test "a tile that's taken from the middle leaves a gap for the next one" {
  tab = sit_down()
  tab.click("Borrow remark 1")
  tab.click("Remove bok")
  tab.click("Remove fip")
  compose(tab, "jom nok zeb")
  expect on_rail(tab) == "jom pim gul tam nok yub zeb"
  tab.click("Remove yub")
  tab.click("Remove zeb")
  expect tab.count(css(".gap")) == 0
}

test "a gap isn't spoken" {
  tab = sit_down()
  compose(tab, "wum kel gul tam nok yub")
  tab.click("Remove wum")
  say(tab, "")
  expect caption(tab) == "He brings the blue jug to the Fox."
}

test "a tile can be dragged to another place" {
  tab = sit_down()
  compose(tab, "pim gul tam")
  tab.drag("Remove tam", "Move pim")
  expect on_rail(tab) == "tam pim gul"
}

test "a borrowed sentence replaces what's on the rail" {
  tab = sit_down()
  compose(tab, "zeb zeb")
  tab.click("Borrow remark 1")
  expect on_rail(tab) == "fip pim gul tam bok yub"
}

// In banquet-1 the cup takes "ven" and "ula", where the bowl and the jug take "oru" and "ael".
test "the second family's endings can be borrowed, and the first's won't do instead" {
  tab = sit_down(invitation: "banquet-1")
  tab.click("Borrow remark 4")
  expect on_rail(tab) == "eth ven dai ven mae eth ula sho ula"
  say(tab, "")
  expect caption(tab)
    == "He would pour the yellow cup into the blue cup, but there’s nothing to pour."
  say(tab, "eth oru dai oru mae eth ael sho ael")
  expect caption(tab) == "He follows 1 tile, and then he’s lost."
}

test "Backspace while picking a guess leaves the sentence alone" {
  tab = sit_down()
  compose(tab, "jom pim gul")
  tab.click("Note on pim")
  tab.press("b")
  tab.press("backspace")
  expect on_rail(tab) == "jom pim gul"
}

test "keys reach the rail only once whatever was open over the page has closed" {
  set_time_limit(2m)
  tab = sit_down()
  compose(tab, "jom pim gul")
  for click in each<List<Text>>(
    ["How to play"],
    ["Face the host"],
    ["Note on pim"],
    [css(".notebook .picker", text: "bok")],
    ["Note on pim", css(".question")],
  ) {
    tab.click(click)
  }

  for key in ["backspace", "delete", "b", "backspace", "down", "home", "backspace", "escape"] {
    tab.press(key)
    expect on_rail(tab) == "jom pim gul"
  }

  tab.press("backspace")
  expect on_rail(tab) == "jom pim"
}

// How long a half-made sentence stays.

test "a note in another tab leaves the sentence on the rail" {
  (tab, other) = (sit_down(), open_tab("/"))
  compose(tab, "jom pim gul")
  note(other, "pim", "cup")
  expect on_rail(tab) == "jom pim gul" and tab.texts(css(".sentence .gloss")) == ["cup"]
}

type Errand = note | rub_out | reload | replay | read_rules | invite | look_at_meals | put_off_host

fn run(errand: Errand, tab: BrowserTab) {
  match errand {
    :note => note(tab, "ruk", "bowl")
    :rub_out => note(tab, "pim", "no idea")
    :reload => tab.reload()
    :replay => tab.click("Replay remark 2")
    :read_rules => for label in ["How to play", "Back to the table"] { tab.click(label) }
    :invite => tab.click("Invite a friend")
    :look_at_meals => for label in ["New language", "Back to my table"] { tab.click(label) }
    :put_off_host => for label in ["Face the host", "Not yet"] { tab.click(label) }
  }
}

test "nothing that leaves the turn unspent, in this tab or another, disturbs the rail" {
  set_time_limit(2m)
  (errand, is_elsewhere) = (each(Errand.all), each(false, true))

  // The rail isn't saved, so it doesn't outlast its own tab's reload.
  if errand == :reload and not is_elsewhere { return }
  (tab, other) = (sit_down(), open_tab("/"))
  note(tab, "pim", "cup")
  compose(tab, "jom pim gul")
  run(errand, if is_elsewhere { other } else { tab })
  expect on_rail(tab) == "jom pim gul"
}

test "the rail is cleared once its turn has gone, whichever tab moved on" {
  set_time_limit(2m)
  (tab, other) = (sit_down(), open_tab("/"))
  compose(tab, "jom pim gul")
  mover = if each(false, true) { other } else { tab }
  match each("speak", "face the host", "leave") {
    "speak" => say(mover, "pim")
    "face the host" => face_the_host(mover)
    else => for label in ["New language", "Sit down to supper"] { mover.click(label) }
  }

  expect tab.count(css(".prompt")) == 1 and on_rail(tab) == ""
}

test "a rail is left behind at its table, but not by choosing the table that it's on" {
  tab = sit_down()
  say(tab, "pim")
  go_to(tab, "dinner-2")
  say(tab, "thi")
  compose(tab, "sho rho")
  for (name, rail) in [("Faeulanese", "sho rho"), ("Tammubian", ""), ("Faeulanese", "")] {
    tab.click("New language")
    choose(tab, name)
    expect on_rail(tab) == rail
  }
}

// A tile that's lifted by its dots is shown in a new place before it has been put down.

fn nudge(tab: BrowserTab, syllable: Str, arrow: Str) {
  tab.click("Move {syllable}")
  tab.press(arrow)
}

test "the host judges the order that's shown, whether or not the tile was put down" {
  tab = sit_down()
  face_the_host(tab)
  compose(tab, "ruk wum gul tam nok yub")
  nudge(tab, "ruk", "right")
  if each(false, true) { tab.press("enter") }
  expect seen_on_rail(tab) == "wum ruk gul tam nok yub"
  say(tab, "")
  expect tab.texts(css(".verdict b")) == ["Right."]
  expect tab.texts(css(".answers .syllable")).join(" ") == "wum ruk gul tam nok yub"
}

test "an experiment is heard with the lifted tile where it's shown" {
  tab = sit_down()
  compose(tab, "pim jom gul tam nok yub")
  nudge(tab, "jom", "left")
  say(tab, "")
  expect caption(tab) == "He brings the red cup to the Fox."
  expect tab.is_visible("5 experiments left")
}

test "Escape puts a lifted tile back, and he hears it there" {
  tab = sit_down()
  compose(tab, "pim jom gul tam nok yub")
  nudge(tab, "jom", "left")
  tab.press("escape")
  expect seen_on_rail(tab) == "pim jom gul tam nok yub"
  say(tab, "")
  expect caption(tab) == "He follows 1 tile, and then he’s lost."
}

test "Backspace takes the last tile that's shown, and Escape still puts the lifted one back" {
  tab = sit_down()
  (sentence, shown, shortened, put_back) = each(
    ("pim gul tam", "pim tam gul", "pim tam", "pim tam"),
    ("pim tam gul", "tam pim gul", "tam pim", "pim tam"),
  )
  compose(tab, sentence)
  nudge(tab, "tam", "left")
  expect seen_on_rail(tab) == shown
  tab.press("backspace")
  expect seen_on_rail(tab) == shortened
  tab.press("escape")
  expect seen_on_rail(tab) == put_back
}

type Interruption = rack | guess_elsewhere | lobby

test "he hears what the rail shows, after something has interrupted a lifted tile" {
  (interruption, shown) = each(
    (Interruption.rack, "pim gul tam nok"),
    (Interruption.guess_elsewhere, "gul tam pim"),
    (Interruption.lobby, "pim gul tam"),
  )
  (tab, other) = (sit_down(), open_tab("/"))
  compose(tab, "pim gul tam")
  nudge(tab, "pim", "end")
  expect seen_on_rail(tab) == "gul tam pim"
  match interruption {
    :rack => compose(tab, "nok")
    :guess_elsewhere => note(other, "ruk", "bowl")
    :lobby => for label in ["New language", "Back to my table"] { tab.press_in(label, "enter") }
  }

  expect seen_on_rail(tab) == shown
  say(tab, "")
  expect tab.texts(css(".experiments .syllable")).join(" ") == shown
}

type Grip = dots | keyboard | dragging

// Picks up one tile and shows it in another's place, without putting it down.
fn lift(tab: BrowserTab, grip: Grip, syllable: Str, over: Str, arrows: [Str]) {
  match grip {
    :dots => tab.click("Move {syllable}")
    :keyboard => tab.press_in("Move {syllable}", "space")
    :dragging => {
      tab.hover("Remove {syllable}")
      tab.pointer_down()
      tab.point_at("Remove {over}", 12.0, 20.0)
      return
    }
  }

  for arrow in arrows { tab.press(arrow) }
}

// The rail is read from the screen and the sentence from the caption, so this knows nothing of
// how a move is kept.
test "he hears just what the rail showed, however its tiles were being handled" {
  set_time_limit(3m)
  (seed, width) = each((1, 1280), (2, 1280), (3, 390))
  var rng = random.new(seed)
  tab = sit_down(invitation: "feast-1")
  tab.resize(width, 900)
  var rack = tab.texts(css(".rack .tile"))
  for spent in 1..=12 {
    rng.shuffle(edit rack)
    size = 6 + rng.below(4)
    compose(tab, rack[..size].join(" "))

    // Only the first five are handled, so taking back any other may leave a gap.
    if rng.below(2) == 0 { tab.click("Remove {rack[5 + rng.below(size - 5)]}") }
    grip = Grip.all[spent % 3]
    held = rng.below(5)
    arrows = List.filled_by(1 + rng.below(3), _ => ["left", "right", "home", "end"][rng.below(4)])
    lift(tab, grip, rack[held], rack[(held + 1 + rng.below(4)) % 5], arrows)
    for _ in 0..rng.below(3) {
      before = seen_on_rail(tab)
      key = ["backspace", "backspace", "backspace", "left", "escape", "tab"][rng.below(6)]
      tab.press(key)
      if key == "backspace" { expect seen_on_rail(tab) == before.cut_last(' ').0 }
    }

    shown = seen_on_rail(tab)
    match if grip == :dragging { 0 } else { rng.below(4) } {
      0 => tab.press_in("Say it", "enter")
      1 => tab.tap("Say it")
      else => tab.click("Say it")
    }

    if grip == :dragging { tab.pointer_up() }
    expect caption(tab) == "You say {shown}"
    expect tab.count(css(".candle.lit")) == 12 - spent
    tab.click("Skip")
  }
}
