// A tile that's lifted by its dots is shown in a new place before it has been put down.
import random
import test_tabs { BrowserTab, css, open_tab }
import ./playing { caption, compose, face_the_host, note, say, seen_on_rail, sit_down }

with test_tabs

fn nudge(tab: BrowserTab, syllable: Str, arrow: Str) {
  tab.click("Move {syllable}")
  tab.press(arrow)
}

test "the host judges the order that's shown, whether or not the tile was put down" {
  tab = sit_down()
  face_the_host(tab)
  compose(tab, "ruk wum gul tam nok yub")
  nudge(tab, "ruk", "right")
  if each(false, true) { tab.press("enter") }
  expect seen_on_rail(tab) == "wum ruk gul tam nok yub"
  say(tab, "")
  expect tab.texts(css(".verdict b")) == ["Right."]
  expect tab.texts(css(".answers .syllable")).join(" ") == "wum ruk gul tam nok yub"
}

test "an experiment is heard with the lifted tile where it's shown" {
  tab = sit_down()
  compose(tab, "pim jom gul tam nok yub")
  nudge(tab, "jom", "left")
  say(tab, "")
  expect caption(tab) == "He brings the red cup to the Fox."
  expect tab.is_visible("5 experiments left")
}

test "Escape puts a lifted tile back, and he hears it there" {
  tab = sit_down()
  compose(tab, "pim jom gul tam nok yub")
  nudge(tab, "jom", "left")
  tab.press("escape")
  expect seen_on_rail(tab) == "pim jom gul tam nok yub"
  say(tab, "")
  expect caption(tab) == "He follows 1 tile, and then he’s lost."
}

test "Backspace takes the last tile that's shown, and Escape still puts the lifted one back" {
  tab = sit_down()
  (sentence, shown, shortened, put_back) = each(
    ("pim gul tam", "pim tam gul", "pim tam", "pim tam"),
    ("pim tam gul", "tam pim gul", "tam pim", "pim tam"),
  )
  compose(tab, sentence)
  nudge(tab, "tam", "left")
  expect seen_on_rail(tab) == shown
  tab.press("backspace")
  expect seen_on_rail(tab) == shortened
  tab.press("escape")
  expect seen_on_rail(tab) == put_back
}

type Interruption = rack | guess_elsewhere | lobby

test "he hears what the rail shows, after something has interrupted a lifted tile" {
  (interruption, shown) = each(
    (Interruption.rack, "pim gul tam nok"),
    (Interruption.guess_elsewhere, "gul tam pim"),
    (Interruption.lobby, "pim gul tam"),
  )
  (tab, other) = (sit_down(), open_tab("/"))
  compose(tab, "pim gul tam")
  nudge(tab, "pim", "end")
  expect seen_on_rail(tab) == "gul tam pim"
  match interruption {
    :rack => compose(tab, "nok")
    :guess_elsewhere => note(other, "ruk", "bowl")
    :lobby => for label in ["New language", "Back to my table"] { tab.press_in(label, "enter") }
  }

  expect seen_on_rail(tab) == shown
  say(tab, "")
  expect tab.texts(css(".experiments .syllable")).join(" ") == shown
}

type Grip = dots | keyboard | dragging

// Picks up one tile and shows it in another's place, without putting it down.
fn lift(tab: BrowserTab, grip: Grip, syllable: Str, over: Str, arrows: [Str]) {
  match grip {
    :dots => tab.click("Move {syllable}")
    :keyboard => tab.press_in("Move {syllable}", "space")
    :dragging => {
      tab.hover("Remove {syllable}")
      tab.pointer_down()
      tab.point_at("Remove {over}", 12.0, 20.0)
      return
    }
  }

  for arrow in arrows { tab.press(arrow) }
}

// The rail is read from the screen and the sentence from the caption, so this knows nothing of
// how a move is kept.
test "he hears just what the rail showed, however its tiles were being handled" {
  set_time_limit(3m)
  (seed, width) = each((1, 1280), (2, 1280), (3, 390))
  var rng = random.new(seed)
  tab = sit_down(invitation: "feast-1")
  tab.resize(width, 900)
  var rack = tab.texts(css(".rack .tile"))
  for spent in 1..=12 {
    rng.shuffle(edit rack)
    size = 6 + rng.below(4)
    compose(tab, rack[..size].join(" "))

    // Only the first five are handled, so taking back any other may leave a gap.
    if rng.below(2) == 0 { tab.click("Remove {rack[5 + rng.below(size - 5)]}") }
    grip = Grip.all[spent % 3]
    held = rng.below(5)
    arrows = List.filled_by(1 + rng.below(3), _ => ["left", "right", "home", "end"][rng.below(4)])
    lift(tab, grip, rack[held], rack[(held + 1 + rng.below(4)) % 5], arrows)
    for _ in 0..rng.below(3) {
      before = seen_on_rail(tab)
      key = ["backspace", "backspace", "backspace", "left", "escape", "tab"][rng.below(6)]
      tab.press(key)
      if key == "backspace" { expect seen_on_rail(tab) == before.cut_last(' ').0 }
    }

    shown = seen_on_rail(tab)
    match if grip == :dragging { 0 } else { rng.below(4) } {
      0 => tab.press_in("Say it", "enter")
      1 => tab.tap("Say it")
      else => tab.click("Say it")
    }

    if grip == :dragging { tab.pointer_up() }
    expect caption(tab) == "You say {shown}"
    expect tab.count(css(".candle.lit")) == 12 - spent
    tab.click("Skip")
  }
}
