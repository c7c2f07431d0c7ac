// Can a round be won without luck? The linguist here sees only what a player does: syllables, and
// what the waiter makes of them. She lists every language that fits the remarks, and spends each
// experiment on the sentence that best tells them apart.
//
// The page doesn't use her. She's for fairness.tests, and for slow/every_round.stet.
import ./commands { Command }
import ./dishes { Guest, Table, Vessel }
import ./grammar { Grammar, OwnerPlace, Role, Tile, VerbPlace, longest_sentence }
import ./language { all_tiles }
import ./meal { Meal }
import ./round { Round }
import ./waiter { Exchange, Response, hear, respond }

// She has millions of rounds to play, so she works with small numbers. A meaning is a place in
// `all_tiles`, a syllable is a place on the rack, and an errand is a place in her repertoire.
type Meaning = Size
type Syllable = Size
type Errand = Size

const tile_count = 20

expect all_tiles.size == tile_count

// The forks make a tree of all a grammar's sentences, with its root at place 0.
data Phrasebook { grammar: Grammar, forks: List<Fork> }

// A point partway through a sentence: where each meaning would lead, and the errand if it can end
// here.
data Fork { next: [u16?; tile_count] = [none; tile_count], errand: Errand? = none }

fn Phrasebook.new(grammar: Grammar, repertoire: [Command]) -> Phrasebook {
  var forks: List<Fork> = [Fork {}]
  for errand, command in repertoire {
    for leading in Role.all {
      add_path(edit forks, wording(grammar, command, leading), errand)
    }
  }

  Phrasebook { grammar, forks }
}

fn add_path(edit forks: List<Fork>, sentence: [Meaning], errand: Errand) {
  var at = u16(0)
  for meaning in sentence {
    if forks[at].next[meaning] is some(next) {
      at = next
    } else {
      forks[at].next[meaning] = u16(forks.size)
      at = u16(forks.size)
      forks.push(Fork {})
    }
  }

  forks[at].errand = errand
}

fn wording(grammar: Grammar, command: Command, leading: Role) -> List<Meaning> {
  grammar.say(command, leading).map(tile => place_of(tile, all_tiles))
}

fn place_of<T: Equal>(item: T, items: [T]) -> Size { items.find(item) else panic("it isn't there") }

// A guess at a language: one of her phrasebooks, and a dictionary that goes both ways.
data Theory {
  book: Size,
  syllables: [Syllable?; tile_count] = [none; tile_count],
  meanings: [Meaning?; tile_count] = [none; tile_count],
}

// Extends the theory so that these meanings have these syllables, if it can.
fn Theory.assuming(self, meanings: [Meaning], spoken: [Syllable]) -> Theory? {
  if meanings.size != spoken.size { return none }
  var extended = copy self
  for i, meaning in meanings {
    if extended.syllables[meaning] == spoken[i] { continue }
    if extended.syllables[meaning] is not none { return none }
    if extended.meanings[spoken[i]] is not none { return none }
    extended.syllables[meaning] = spoken[i]
    extended.meanings[spoken[i]] = meaning
  }

  extended
}

fn Theory.spell(self, sentence: [Meaning]) -> List<Syllable> {
  sentence.map(meaning => @syllables[meaning] else panic("the theory has a hole"))
}

pub type Linguist { meal: Meal, repertoire: List<Command>, books: List<Phrasebook> }

// She knows what kinds of grammar a meal can have.
pub fn Linguist.new(meal: Meal) -> Linguist {
  owner_places: List<OwnerPlace?> = if meal == :feast {
    [some(:before), some(:after)]
  } else {
    [none]
  }

  var grammars = List<Grammar>()
  for verb_place in VerbPlace.all {
    for is_color_first in [true, false] {
      for second_family in possible_families(meal) {
        do_colors_agree = meal != :supper
        grammars += owner_places.map(owner_place => Grammar {
          verb_place,
          is_color_first,
          do_colors_agree,
          second_family,
          owner_place,
        })
      }
    }
  }

  repertoire = grammars[0].commands()
  Linguist { meal, repertoire, books: grammars.map(grammar => Phrasebook(grammar, repertoire)) }
}

fn possible_families(meal: Meal) -> List<List<Tile>> {
  if meal is :supper | :dinner { return [[]] }
  var families: List<List<Tile>> = [[]]
  for noun in Vessel.all.map(vessel => Tile.vessel(vessel))
      + Guest.all.map(guest => Tile.guest(guest)) {
    families += families.map(family => family + [noun])
  }

  // It makes no difference which family is called the second, so let that be the cup's.
  families.filter(family => family.has(:vessel(:cup)))
}

type Reading = understood(Errand) | lost(followed: Size)

// What the waiter would make of a sentence, if the theory were true.
fn Linguist.read(self, theory: Theory, spoken: [Syllable]) -> Reading {
  forks = @books[theory.book].forks
  var at = u16(0)
  for i, syllable in spoken {
    meaning = theory.meanings[syllable] else panic("the theory has a hole")
    at = forks[at].next[meaning] else return :lost(i)
  }

  :understood(forks[at].errand else return :lost(spoken.size))
}

fn Linguist.predict(self, theory: Theory, spoken: [Syllable], laid: Table) -> Response {
  match @read(theory, spoken) {
    :understood(errand) => respond(@repertoire[errand], laid)
    :lost(followed) => :is_puzzled(followed)
  }
}

// All that she gets to see of a remark.
data Clue { spoken: List<Syllable>, laid: Table, response: Response }

// Each way to extend these theories so that they explain the clue.
fn Linguist.explain(self, clue: Clue, theories: [Theory]) -> List<Theory> {
  commands = @repertoire.filter(command => respond(command, clue.laid) == clue.response)
  var readings = List<Theory>()
  for theory in theories {
    grammar = @books[theory.book].grammar
    for command in commands {
      for leading in Role.all {
        if theory.assuming(wording(grammar, command, leading), clue.spoken) is some(one) {
          readings.push(one)
        }
      }
    }
  }

  readings
}

fn Linguist.theories(self, clues: [Clue], rack_size: Size) -> List<Theory> {
  var theories = List.filled_by(@books.size, book => Theory { book })
  for clue in clues { theories = @explain(clue, theories) }

  // The syllables that she hasn't heard could go with the other meanings in any order.
  rack = List.filled_by(rack_size, syllable => syllable)
  for meaning in 0..rack_size {
    theories =
      theories.flat_map(theory => rack.filter_map(guess => theory.assuming([meaning], [guess])))
  }

  theories
}

// Numbers the responses that this table can bring, and gives each errand's. Two errands may get the
// same one, as when the full cup is also the Fox's.
fn Linguist.outcomes(self, laid: Table) -> List<Size> {
  var numbers = Map<Response, Size>(), outcomes = List<Size>()
  for command in @repertoire {
    next = numbers.size
    outcomes.push(numbers.get_or_insert(respond(command, laid), next))
  }

  outcomes
}

// How many pairs of theories would still be tied after this sentence, if it's under the limit.
// Where the waiter gets lost tells her as much as what he does.
fn Linguist.ties(
  self,
  theories: [Theory],
  spoken: [Syllable],
  outcomes: [Size],
  limit: Int,
) -> Int? {
  var understood = List.filled(outcomes.size, i32(0))
  var lost = [i32(0); longest_sentence + 1]
  var ties = 0
  for theory in theories {
    edit alike = match @read(theory, spoken) {
      :understood(errand) => understood[outcomes[errand]]
      :lost(followed) => lost[followed]
    }

    ties += alike
    alike += 1
    if ties >= limit { return none }
  }

  ties
}

// The first theory's sentence that best tells them all apart.
fn Linguist.best_experiment(self, theories: [Theory], laid: Table) -> List<Syllable> {
  (first, grammar) = (theories[0], @books[theories[0].book].grammar)
  outcomes = @outcomes(laid)
  var best: List<Syllable>? = none, fewest = theories.size * (theories.size - 1) / 2
  for command in @repertoire {
    if fewest == 0 { break }
    for leading in Role.all {
      spoken = first.spell(wording(grammar, command, leading))
      fewest = @ties(theories, spoken, outcomes, fewest) else continue
      best = spoken
    }
  }

  if best is some(spoken) { return spoken }

  // Nothing tells "red" from "full" while the red dishes are just the full ones. Any pour ends
  // that.
  pour = @repertoire.first_where(command => respond(command, laid) is :does(:pour(_, _)))
  first.spell(wording(grammar, pour else panic("nothing can be poured"), :what))
}

// Plays a round, and returns how many experiments it took her to learn the whole language. It's
// none if she ran out of them, or learned it wrong.
pub fn Linguist.experiments_needed(self, round: Round) -> Int? {
  (grammar, rack) = (round.language.grammar, round.language.rack())
  clues = round.remarks.map(remark => Clue {
    spoken: spell(remark.exchange.sentence, rack),
    laid: remark.exchange.before,
    response: remark.exchange.response,
  })

  var theories = @theories(clues, rack.size), laid = copy round.laid, count = 0
  while theories.size > 1 and count < @meal.experiments {
    spoken = @best_experiment(theories, laid)
    exchange = hear(grammar, laid, spoken.map(syllable => rack[syllable]))
    theories.retain(theory => @predict(theory, spoken, laid) == exchange.response)
    laid = exchange.after
    count += 1
  }

  [learned] = theories else return none
  for command in @repertoire {
    sentence = learned.spell(wording(@books[learned.book].grammar, command, :what))
    if sentence != spell(grammar.say(command, :what), rack) { return none }
  }

  count
}

fn spell(sentence: [Tile], rack: [Tile]) -> List<Syllable> {
  sentence.map(tile => place_of(tile, rack))
}
