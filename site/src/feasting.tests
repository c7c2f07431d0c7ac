// A royal feast, as it's played on the page.
import test_tabs { css }
import ./playing { caption, face_the_host, say, sit_down }

with test_tabs

test "the host names a twin by where it stands or by its tea, and a color won't do" {
  tab = sit_down(invitation: "feast-1")
  face_the_host(tab)
  expect tab.texts(css(".wish"))
    == ["“I should like the red jug full and the Bear’s blue bowl empty.”"]
  say(tab, "fra yev pel yev dro kra lod kra gan")
  expect caption(tab)
    == "He points to the Fox’s blue bowl and the Bear’s blue bowl, and moves nothing."
  expect tab.texts(css(".verdict b")) == ["Wrong."] and tab.count(css(".marker")) == 2
  tab.click("Next request")
  expect tab.texts(css(".wish")) == ["“I should like the empty blue bowl in front of the Hare.”"]
}

test "an answer is right whichever twin ends up where, and the table is then drawn as it was wanted" {
  tab = sit_down(invitation: "feast-30")
  face_the_host(tab)
  expect tab.texts(css(".wish"))
    == ["“I should like the Fox’s red jug empty and the Owl’s red jug full.”"]
  (sentence, deed) = each(
    ("dak zeb hup ruk fip zog hup ruk pim", "He pours the Fox’s red jug into the Owl’s red jug."),
    ("tam kel fip ruk fip zeb hup ruk pim", "He swaps the Owl’s red jug with the Fox’s red jug."),
  )
  say(tab, sentence)
  expect caption(tab) == deed and tab.texts(css(".verdict b")) == ["Right."]
  expect tab.attribute(css(".sketch"), "aria-label")
    == "Wanted: {tab.attribute(css(".scene"), "aria-label") else ""}"
}

test "only a feast's picker and help have the new meanings" {
  meal = each("supper", "banquet", "feast")
  tab = sit_down(invitation: "{meal}-1")
  tab.click("How to play")
  expect tab.has_text(css("dialog"), "in front of the Fox just then") == (meal == "feast")
  tab.click("Back to the table")
  tab.click(css(".rack li:first-child .guess"))
  extras: List<Text> = if meal == "feast" { ["-’s", "full", "empty"] } else { [] }
  expect tab.texts(css(".choice:has(.pictogram svg)"))[14..] == ["-where"] + extras
}
