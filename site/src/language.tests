import test_tabs { css }
import ./meal { Meal }
import ./playing { face_the_host, say, sit_down }
import ./round { Round }
import ./samples { invented }

test "every accent has enough syllables, with none twice" {
  for accent in accents {
    syllables = accent.syllables()
    expect syllables.size >= all_tiles.size and Set.of(syllables).size == syllables.size
  }
}

test "the rack is alphabetical, and has two more tiles at a banquet and five at a feast" (
  meal: Meal,
  seed: Int,
) {
  language = invented(meal, seed)
  syllables = language.rack().map(tile => "{language.syllable(tile)}")
  expect syllables == syllables.sorted()
  expect syllables.size == [15, 15, 17, 20][Int(meal)]
}

test "languages differ in their words and in their order" {
  languages = List.filled_by(100, seed => invented(:supper, seed))
  expect Set.of(languages.map(language => language.syllables)).size == 100
  orders = languages.map(language => (language.grammar.verb_place, language.grammar.is_color_first))
  expect Set.of(orders).size == 6
}

test "at a feast, owners go on either side, whichever side colors go" {
  set_time_limit(2m)
  grammars = List.filled_by(30, seed => Round(:feast, seed).language.grammar)
  expect Set.of(grammars.map(grammar => (grammar.is_color_first, grammar.owner_place))).size == 4
  expect grammars.all(grammar => grammar.do_colors_agree and not grammar.second_family.is_empty())
}

expect name_from("kalu") == "Kalunese"
expect name_from("drovek") == "Drovekian"

test "banquet-765 and dinner-298 have names that can be sent to a friend" {
  expect Round(:banquet, 765).language.name == "Rupenese"
  expect Round(:dinner, 298).language.name == "Hamonese"
}

test "dinner-2 has longer syllables that end in ho" {
  language = Round(:dinner, 2).language
  expect language.syllable(:guest(:fox)) == "sho" and language.syllable(:verb(:bring)) == "rho"
}

test "supper-159's remarks can be sent to a friend" with test_tabs {
  tab = sit_down(invitation: "supper-159")
  expect tab.texts(css(".remarks li:nth-child(1) .syllable")).join(" ") == "bo ge wa ru pe fi"
  expect tab.texts(css(".remarks .outcome"))[0] == "He brings the blue bowl to the Fox."
  expect tab.texts(css(".remarks li:nth-child(4) .syllable")).join(" ") == "lu nu ye ru da ha fi"
  expect tab.is_visible("Overheard in Rukanese")
  face_the_host(tab)
  say(tab, "bo ge wa ru zu fi")
  expect tab.texts(css(".verdict b")) == ["Right."]
}

const coarse_words = """
  anal anus cock coon cum cunt dago dick fag fuck homo kike nazi nig pedo piss porn rape sex shit
  slut tit
  """

// Only the start counts, since "fra pel" is as innocent as a grape.
fn is_coarse(text: Str) -> Bool {
  coarse_words.words().list().any(word => text.starts_with(word))
}

test "no two syllables of an accent are offensive, side by side or as a name" {
  for accent in accents {
    for first in accent.syllables() {
      for second in accent.syllables() {
        if second == first { continue }
        readings: List<Text> = [first + second, name_from(first + second).lower_ascii()]
        expect readings.filter(reading => is_coarse(reading)) == []
      }
    }
  }
}

test "a language's tiles all come from one accent" (meal: Meal, seed: Int) {
  language = invented(meal, seed)
  expect accents.any(accent => {
    all_tiles.all(tile => accent.syllables().has(language.syllable(tile)))
  })
}
