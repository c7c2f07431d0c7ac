// Steps that the page tests share. They mostly play supper-1, whose language was read off by hand.
// It goes "color vessel ending, verb, goal ending", and these are its words:
//
//   tam bring   pim cup    jom red      nok Fox    zeb Owl    gul what goes
//   sib swap    ruk bowl   wum blue     teg Bear   bok Hare   yub where it goes
//   mub pour    kel jug    fip yellow
import json
import test_tabs { BrowserTab, css, open_tab, role }
import ./evening { Invitation }
import ./guestbook { Guestbook }
import ./language { all_tiles }
import ./samples { guestbook_after, turns_of }

pub fn sit_down(invitation: Str = "supper-1") -> BrowserTab {
  tab = open_tab("/?invitation={invitation}")
  tab.set_frame_rate(5)
  tab.click("Accept the invitation")
  tab.click("Skip")
  tab
}

// Opens an invitation and takes it up, whether or not its round is new.
pub fn go_to(tab: BrowserTab, invitation: Str) {
  tab.visit("/?invitation={invitation}")
  tab.click(css(".invitation button"))
}

// This is far quicker than playing by clicks. The page hears it as it would another tab's save.
pub fn store_guestbook(tab: BrowserTab, book: Guestbook) {
  tab.store(:local, "guestbook-2", json.encode(book))
}

// What each row of "Your tables" says, apart from its "Remove".
pub fn table_rows(tab: BrowserTab) -> List<Text> { tab.texts(css(".tables li > .plain")) }

pub fn choose(tab: BrowserTab, name: Str) { tab.click(css(".tables li button", showing: name)) }

// Says one tile at each table, and opens the lobby.
pub fn after_a_tile_at(invitations: [Str]) -> BrowserTab {
  tab = open_tab("/")
  for invitation in invitations {
    go_to(tab, invitation)
    say(tab, tab.texts(css(".rack .tile"))[0])
  }

  tab.click("New language")
  tab
}

pub fn say_yes(tab: BrowserTab) { tab.click(css("dialog button", text: "Remove")) }

pub fn remove_table(tab: BrowserTab, title: Str) {
  tab.click("Remove the {title}")
  say_yes(tab)
}

pub fn reopen_lobby(tab: BrowserTab) {
  tab.reload()
  tab.click("New language")
}

pub fn compose(tab: BrowserTab, sentence: Str) {
  for syllable in sentence.words() { tab.click(css(".rack .tile", text: syllable)) }
}

pub fn say(tab: BrowserTab, sentence: Str) {
  compose(tab, sentence)
  tab.click("Say it")
  tab.click("Skip")
}

pub fn note(tab: BrowserTab, syllable: Str, meaning: Str) {
  tab.click("Note on {syllable}")
  tab.click(role(:option, meaning))
}

pub fn on_rail(tab: BrowserTab) -> Text { tab.texts(css(".sentence .syllable")).join(" ") }

// Reads the rail from left to right. A lifted tile is drawn in its new place, but keeps its old one
// in the document, which is what `on_rail` reads.
pub fn seen_on_rail(tab: BrowserTab) -> Text {
  syllables = tab.texts(css(".sentence .syllable"))
  if syllables.is_empty() { return "" }
  boxes = tab.bounding_boxes(css(".sentence .syllable"))
  var places = List.filled_by(boxes.size, i => i)
  places.sort_with((a, b) => boxes[a].x < boxes[b].x)
  places.map(place => syllables[place]).join(" ")
}

// The sentences in one part of the notebook.
pub fn written(tab: BrowserTab, part: Str) -> List<Text> {
  List.filled_by(tab.count(css("{part} .entry")), i => {
    tab.texts(css("{part} .entry:nth-child({i + 1}) .syllable")).join(" ")
  })
}

pub fn caption(tab: BrowserTab) -> Text { tab.texts(css("figcaption p")).join("") }

// Reads the dishes off a drawing from left to right, by where they stand and whether they steam.
pub fn drawn_in(tab: BrowserTab, picture: Str) -> Text {
  var found = List<(F64, Text)>()
  for color in ["red", "blue", "yellow"] {
    for vessel in ["cup", "bowl", "jug"] {
      dish = "{picture} .dish[data-dish='{color} {vessel}']"
      if tab.count(css(dish)) == 0 { continue }
      expect tab.count(css("{dish} .glaze-{color}.{vessel}")) == 1
      x = x_of(tab, dish)
      guest = ["Fox", "Bear", "Owl", "Hare"][(x / 240.0).floor().to_int_clamped(0, 3)]
      fullness = if tab.count(css("{dish} .tea")) == 1 { "full " } else { "" }
      found.push((x, "{guest}: {fullness}{color} {vessel}"))
    }
  }

  found.sort_with((a, b) => a.0 < b.0)
  found.map(each => each.1).join(", ")
}

pub fn x_of(tab: BrowserTab, selector: Str) -> F64 {
  transform = tab.attribute(css(selector), "transform") else panic("it has no transform")
  (x, _) = (transform.strip_prefix("translate(") else "").cut(' ')
  x.to_float() else panic("its transform has another form")
}

pub const first_table = "Fox: blue bowl, Bear: red cup, Owl: full yellow cup, Owl: full yellow bowl, Hare: blue jug, Hare: full blue cup"

pub fn face_the_host(tab: BrowserTab) {
  tab.click("Face the host")
  tab.click("I’m ready")
}

pub fn answer(tab: BrowserTab, first: Str, second: Str, third: Str) {
  face_the_host(tab)
  say(tab, first)
  tab.click("Next request")
  say(tab, second)
  tab.click("Next request")
  say(tab, third)
  tab.click("Finish the meal")
}

// Feast-1 puts the verb last, colors before the vessel and owners after. The jug and the Bear take
// the second pair of endings, and these are its words:
//
//   osk bring   stav cup   dro red      tesh Fox    zim Owl    ish full    yev, vek what goes
//   nur swap    pel bowl   fra blue     grel Bear   mov Hare   bri empty   zul, kra where it goes
//   gan pour    lod jug    sko yellow                          ket -’s
pub const feast_answers: List<Text> = [
  "pel yev grel ket dro kra lod kra gan",
  "bri yev pel yev mov zul osk",
  "stav yev tesh ket dro kra lod kra nur",
]

// Each has every note, and every sentence is as long as the rail allows.
pub fn with_finished_banquets(count: Int) -> BrowserTab {
  turns = turns_of(
    guesses: all_tiles[..17].map(tile => (tile, tile.gist())),
    experiments: List.filled_by(10, _ => all_tiles[..9]),
    answers: List.filled_by(3, _ => all_tiles[8..17]),
  )
  banquets = List.filled_by(count, seed => Invitation { meal: :banquet, seed })
  tab = open_tab("/")
  store_guestbook(tab, guestbook_after(banquets, turns))
  tab
}
