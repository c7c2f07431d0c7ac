// A save or an invitation names its round by a meal and a seed, so these rounds are out there in
// people's browsers. If a test here fails, the change has swapped the language under a player's
// notes. Mend the change, and leave the rounds alone.
import codec
import sha256
import test_tabs { css, open_tab }
import ./dishes { Table }
import ./grammar { Tile }
import ./language { all_tiles }
import ./meal { Meal }
import ./round { Round }

// A star marks a dish that's full.
fn listing(laid: Table) -> Text {
  laid.dishes
    .map(
      dish => "{dish.guest.name} {dish.color.name} {dish.vessel.name}{if dish.is_full { "*" } else { "" }}"
    )
    .join(", ")
}

fn meaning(tile: Tile) -> Text {
  match tile {
    :verb(verb) => verb.name
    :color(color) => color.name
    :vessel(vessel) => vessel.name
    :guest(guest) => guest.name
    :ending(role, family) => "{family.name}-{role.name}"
    :fullness(fullness) => fullness.name
    :possessive => "possessive"
  }
}

// All that a seed decides. It uses none of the page's English, which is free to change.
fn transcript(round: Round) -> List<Text> {
  (language, grammar) = (round.language, round.language.grammar)
  second_family = all_tiles.filter(tile => grammar.family(tile) == :second)
  var lines: List<Text> = [
    language.name,
    language.rack().map(tile => "{language.syllable(tile)} {meaning(tile)}").join(", "),
    "verb {grammar.verb_place.name}, color first {grammar.is_color_first}, agreeing {grammar.do_colors_agree}",
    "second family: {second_family.map(tile => meaning(tile)).join(" ")}",
  ]
  if grammar.owner_place is some(place) { lines.push("owners {place.name}") }
  for remark in round.remarks {
    spoken = remark.exchange.sentence.map(tile => "{language.syllable(tile)}").join(" ")
    lines.push("{remark.speaker.name} says: {spoken}")
  }

  lines.push("experiments: {listing(round.laid)}")
  for request in round.requests {
    lines += ["laid: {listing(request.laid)}", "wanted: {listing(request.wanted)}"]
  }

  lines
}

fn fingerprint(meal: Meal, seeds: [Int]) -> Text {
  text = seeds.flat_map(seed => transcript(Round(meal, seed))).join("\n")
  codec.hex(sha256.sha256(text)).first_bytes(16)
}

// These run from 0 to 999,999, as the lobby's do, and on to the strangest that a link can hold.
fn pinned_seeds() -> List<Int> {
  List.filled_by(100, i => i * 10_101)
    + [-5, 9_007_199_254_740_993, Int.max_value(), Int.min_value()]
}

test "each meal's seeds give the rounds that they always have" {
  set_time_limit(2m)
  (meal, pinned) = each(
    (Meal.supper, "a7c49343fe95efb3"),
    (Meal.dinner, "1d6b57ed0e09efbd"),
    (Meal.banquet, "928843639ced7d66"),
    (Meal.feast, "3ed3e0d3724d49c7"),
  )
  expect fingerprint(meal, pinned_seeds()) == pinned
}

// A fingerprint only says that something has changed. This may show what.
test "banquet-1 is the round that it always was" {
  expect transcript(Round(:banquet, 1)) == [
    "Quonimian",
    "ael first-goal, dai yellow, eth cup, fae jug, ith red, lir owl, mae pour, nim bring, oru first-what, quo bear, rho fox, sho blue, syl bowl, thi hare, ula second-goal, ven second-what, wyn swap",
    "verb middle, color first false, agreeing true",
    "second family: cup owl hare",
    "bear says: fae oru dai oru nim quo ael",
    "fox says: quo ael nim fae oru",
    "owl says: syl ael ith ael wyn eth ven sho ven",
    "hare says: eth ven dai ven mae eth ula sho ula",
    "experiments: bear yellow jug, hare blue jug*, owl yellow cup, hare red bowl*, fox red jug, bear blue cup*",
    "laid: fox blue jug, owl yellow cup*, bear blue bowl, hare red bowl*, fox yellow bowl*, owl yellow jug",
    "wanted: fox blue jug, owl yellow cup*, fox blue bowl, hare red bowl*, fox yellow bowl*, owl yellow jug",
    "laid: owl red cup*, bear yellow cup, fox yellow bowl, hare yellow jug, owl blue bowl*, bear blue cup*",
    "wanted: bear red cup*, bear yellow cup, fox yellow bowl, hare yellow jug, owl blue bowl*, owl blue cup*",
    "laid: owl yellow cup, bear yellow jug*, hare red jug, fox yellow bowl*, owl blue jug*, bear red cup",
    "wanted: owl yellow cup, bear yellow jug*, hare red jug*, fox yellow bowl*, owl blue jug, bear red cup",
  ]
}

// The tests above run as native code. The page's JavaScript has to agree, even on a seed that a
// float would round.
test "the page makes the same round from a seed, before and after a reload" with test_tabs {
  (meal, seed) = each(
    (Meal.supper, 999_999),
    (Meal.dinner, -5),
    (Meal.banquet, 9_007_199_254_740_993),
    (Meal.feast, 77),
  )
  round = Round(meal, seed)
  overheard = round.remarks
    .flat_map(remark => remark.exchange.sentence)
    .map(tile => "{round.language.syllable(tile)}")
  tab = open_tab("/?invitation={meal.name}-{seed}")
  tab.click("Accept the invitation")
  expect tab.texts(css(".remarks .syllable")) == overheard
  tab.reload()
  expect tab.texts(css(".remarks .syllable")) == overheard
}
