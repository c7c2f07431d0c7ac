import test_tabs { BrowserTab, css, open_tab, role, wait }
import ./playing { caption, compose, drawn_in, face_the_host, go_to, note, on_rail, say, sit_down }

with test_tabs

test "giving up experiments takes a yes, and clears the rail" {
  tab = sit_down()
  say(tab, "pim")
  compose(tab, "pim gul")
  tab.click("Face the host")
  expect tab.is_visible("You’ll give up 5 experiments, but you’ll keep your notebook.")
  tab.click("Not yet")
  expect tab.is_visible("5 experiments left") and tab.count(css(".candle.lit")) == 5
  expect on_rail(tab) == "pim gul"
  face_the_host(tab)
  expect tab.is_visible("Request 1 of 3") and on_rail(tab) == ""
}

test "a yes about one evening doesn't give up the experiments of the next" {
  (tab, other) = (sit_down(), open_tab("/"))
  tab.click("Face the host")
  other.click("New language")
  other.click("Sit down to dinner")
  tab.click("I’m ready")
  expect tab.is_visible("8 experiments left") and other.is_visible("8 experiments left")
}

test "a late yes doesn't sweep away a verdict from another tab" {
  (tab, other) = (sit_down(), open_tab("/"))
  tab.click("Face the host")
  face_the_host(other)
  say(other, "pim")
  tab.click("I’m ready")
  expect other.is_visible("Request 1 of 3") and other.texts(css(".verdict b")) == ["Wrong."]
}

type Meanwhile = notes | experiments | faces_the_host | leaves | plays_another

fn act_out(meanwhile: Meanwhile, tab: BrowserTab) {
  match meanwhile {
    :notes => note(tab, "pim", "cup")
    :experiments => say(tab, "ruk")
    :faces_the_host => face_the_host(tab)
    :leaves => for label in ["New language", "Sit down to dinner"] { tab.click(label) }
    :plays_another => {
      go_to(tab, "dinner-2")
      say(tab, "thi")
    }
  }
}

test "no yes acts on an evening that has changed since the question was asked" {
  set_time_limit(2m)
  (tab, other) = (sit_down(), open_tab("/"))
  say(tab, "pim")
  tab.click("Face the host")
  act_out(each(Meanwhile.all), other)
  saved = other.stored(:local, "guestbook-2")
  tab.click("I’m ready")
  expect saved is not none and tab.stored(:local, "guestbook-2") == saved
}

test "a yes to giving up one experiment gives up just that, after a trip to another table" {
  (tab, other) = (sit_down(), open_tab("/"))
  for _ in 0..5 { say(tab, "pim") }
  tab.click("Face the host")
  go_to(other, "dinner-2")
  go_to(other, "supper-1")
  expect other.is_visible("1 experiment left")
  tab.click("I’m ready")
  expect other.is_visible("Request 1 of 3") and other.count(css(".experiments .entry")) == 5
}

test "after the last experiment, the tiles rest until the host asks" {
  tab = sit_down()
  for _ in 0..6 { say(tab, "pim") }
  expect tab.count(css(".rack .tile:enabled")) == 0 and tab.is_disabled("Borrow remark 1")
  tab.click("Face the host")
  expect tab.count(css(".rack .tile:enabled")) == 15
}

test "a request is drawn and told, and the verdict waits for the waiter" {
  tab = sit_down()
  face_the_host(tab)
  wanted = "Fox: red bowl, Fox: full blue bowl, Bear: full red cup, Bear: yellow cup, Owl: full blue jug, Owl: blue cup"
  expect drawn_in(tab, ".sketch") == wanted
  expect drawn_in(tab, ".scene").ends_with("Hare: full blue bowl")
  expect tab.texts(css(".wish")) == ["“I should like the blue bowl in front of the Fox.”"]
  expect tab.count(css(".halo")) == 1
  compose(tab, "wum ruk gul tam nok yub")
  tab.click("Say it")
  expect tab.count(css(".verdict")) == 0 and tab.count(css(".answers .entry")) == 0
  wait(5s)
  expect tab.texts(css(".verdict b")) == ["Right."] and drawn_in(tab, ".scene") == wanted
}

test "the sketch has room for the Hare's ears" {
  tab = sit_down()
  face_the_host(tab)
  expect tab.bounding_box(css(".sketch .head.hare")).y > tab.bounding_box(css(".sketch")).y
}

test "a wrong answer stands, even after a reload" {
  tab = sit_down()
  face_the_host(tab)
  compose(tab, "ruk gul tam nok yub")
  tab.click("Say it")
  tab.reload()
  expect tab.texts(css(".verdict b")) == ["Wrong."]
  expect tab.count(css(".rack .tile:enabled")) == 0
}

test "two tabs that each have an answer ready only get one between them" {
  (tab, other) = (sit_down(), open_tab("/"))
  face_the_host(tab)
  compose(other, "wum ruk gul tam nok yub")
  say(tab, "pim")
  expect other.is_disabled("Say it") and other.texts(css(".verdict b")) == ["Wrong."]
  tab.click("Next request")
  expect other.is_visible("Request 2 of 3") and on_rail(other) == ""
}

test "a swap may be asked for either way round, but tea poured the wrong way is wrong" {
  tab = sit_down()
  face_the_host(tab)
  say(tab, "pim")
  tab.click("Next request")
  expect tab.texts(css(".wish"))
    == ["“I should like the red bowl in front of the Owl and the yellow bowl in front of the Fox.”"]
  say(tab, "jom ruk yub sib fip ruk gul")
  tab.click("Next request")
  expect tab.texts(css(".wish")) == ["“I should like the yellow bowl empty and the red cup full.”"]
  expect tab.count(css(".halo")) == 2
  say(tab, "fip ruk yub mub jom pim gul")
  expect tab.texts(css(".answers .outcome"))[2]
    == "He would pour the red cup into the yellow bowl, but there’s nothing to pour."
  marks =
    List.filled_by(3, i => tab.attribute(css(".answers li:nth-child({i + 1}) .mark"), "aria-label"))
  expect marks == [some("Wrong"), some("Right"), some("Wrong")]
}

test "the host names a twin by where it stands or by its tea, and a color won't do" {
  tab = sit_down(invitation: "feast-1")
  face_the_host(tab)
  expect tab.texts(css(".wish"))
    == ["“I should like the red jug full and the Bear’s blue bowl empty.”"]
  say(tab, "fra yev pel yev dro kra lod kra gan")
  expect caption(tab)
    == "He points to the Fox’s blue bowl and the Bear’s blue bowl, and moves nothing."
  expect tab.texts(css(".verdict b")) == ["Wrong."] and tab.count(css(".marker")) == 2
  tab.click("Next request")
  expect tab.texts(css(".wish")) == ["“I should like the empty blue bowl in front of the Hare.”"]
}

test "an answer is right whichever twin ends up where, and the table is then drawn as it was wanted" {
  tab = sit_down(invitation: "feast-30")
  face_the_host(tab)
  expect tab.texts(css(".wish"))
    == ["“I should like the Fox’s red jug empty and the Owl’s red jug full.”"]
  (sentence, deed) = each(
    ("dak zeb hup ruk fip zog hup ruk pim", "He pours the Fox’s red jug into the Owl’s red jug."),
    ("tam kel fip ruk fip zeb hup ruk pim", "He swaps the Owl’s red jug with the Fox’s red jug."),
  )
  say(tab, sentence)
  expect caption(tab) == deed and tab.texts(css(".verdict b")) == ["Right."]
  expect tab.attribute(css(".sketch"), "aria-label")
    == "Wanted: {tab.attribute(css(".scene"), "aria-label") else ""}"
}

test "a guess that's being picked as the verdict comes is noted, and the verdict stays" {
  tab = sit_down()
  face_the_host(tab)
  compose(tab, "wum ruk gul tam nok yub")
  tab.click("Say it")
  tab.press_in("Note on wum", "enter")
  tab.focus(role(:option, "blue"))
  wait(5s)
  tab.press("enter")
  expect tab.texts("Note on wum") == ["blue"] and tab.texts(css(".verdict b")) == ["Right."]
}

test "the verdict takes the focus from nothing that the player has gone on to" {
  set_time_limit(2m)
  tab = sit_down()
  face_the_host(tab)
  compose(tab, "pim")
  tab.click("Say it")
  elsewhere = each("Note on wum", "Replay remark 1", "New language", css("#notebook"))
  tab.focus(elsewhere)
  wait(5s)
  expect tab.is_visible("Next request") and tab.is_focused(elsewhere)
}

test "a player who waits for the verdict, or skips to it, can go on with Enter" {
  tab = sit_down()
  face_the_host(tab)
  compose(tab, "pim")
  tab.press_in("Say it", "enter")
  if each(true, false) { wait(5s) } else { tab.press_in("Skip", "enter") }
  tab.press("enter")
  expect tab.is_visible("Request 2 of 3")
}
