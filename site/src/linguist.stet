// Can a round be won without luck? The linguist here sees only what a player does: syllables, and
// what the waiter makes of them. She lists every language that fits the remarks, and spends each
// experiment on the sentence that best tells them apart.
//
// The page doesn't use her. She's for fairness.tests, and for slow/every_round.stet.
import ./commands { Command }
import ./dishes { Guest, Table, Vessel }
import ./grammar { Grammar, Role, Tile, VerbPlace, longest_sentence }
import ./language { all_tiles }
import ./meal { Meal }
import ./round { Round }
import ./waiter { Exchange, Response, hear, respond }

// She has three million rounds to play, so she works with small numbers. A meaning is a place in
// `all_tiles`, a syllable is a place on the rack, and an errand is a place in `repertoire`.
type Meaning = Size
type Syllable = Size
type Errand = Size

const repertoire =
  Grammar { verb_place: :first, is_color_first: true, do_colors_agree: true }.commands()

const errand_count = 336
const tile_count = 20

expect repertoire.size == errand_count and all_tiles.size == tile_count

// How one grammar words each errand, with either phrase leading. The forks make a tree of all those
// sentences, with its root at place 0.
data Phrasebook {
  what_first: List<List<Meaning>>,
  goal_first: List<List<Meaning>>,
  forks: List<Fork>,
}

// A point partway through a sentence: where each meaning would lead, and the errand if it can end
// here.
data Fork { next: [u16?; tile_count] = [none; tile_count], errand: Errand? = none }

fn Phrasebook.new(grammar: Grammar) -> Phrasebook {
  (what_first, goal_first) = (wordings(grammar, :what), wordings(grammar, :goal))
  var forks: List<Fork> = [Fork {}]
  for errand in 0..errand_count {
    add_path(edit forks, what_first[errand], errand)
    add_path(edit forks, goal_first[errand], errand)
  }

  Phrasebook { what_first, goal_first, forks }
}

fn add_path(edit forks: List<Fork>, sentence: [Meaning], errand: Errand) {
  var at = u16(0)
  for meaning in sentence {
    if forks[at].next[meaning] is some(next) {
      at = next
    } else {
      forks[at].next[meaning] = u16(forks.size)
      at = u16(forks.size)
      forks.push(Fork {})
    }
  }

  forks[at].errand = errand
}

fn wordings(grammar: Grammar, leading: Role) -> List<List<Meaning>> {
  repertoire.map(command => grammar.say(command, leading).map(tile => place_of(tile, all_tiles)))
}

fn place_of<T: Equal>(item: T, items: [T]) -> Size { items.find(item) else panic("it isn't there") }

// A guess at a language: one of her phrasebooks, and a dictionary that goes both ways.
data Theory {
  book: Size,
  syllables: [Syllable?; tile_count] = [none; tile_count],
  meanings: [Meaning?; tile_count] = [none; tile_count],
}

// Extends the theory so that these meanings have these syllables, if it can.
fn Theory.assuming(self, meanings: [Meaning], spoken: [Syllable]) -> Theory? {
  if meanings.size != spoken.size { return none }
  var extended = copy self
  for i, meaning in meanings {
    if extended.syllables[meaning] == spoken[i] { continue }
    if extended.syllables[meaning] is not none { return none }
    if extended.meanings[spoken[i]] is not none { return none }
    extended.syllables[meaning] = spoken[i]
    extended.meanings[spoken[i]] = meaning
  }

  extended
}

fn Theory.spell(self, sentence: [Meaning]) -> List<Syllable> {
  sentence.map(meaning => @syllables[meaning] else panic("the theory has a hole"))
}

pub type Linguist { meal: Meal, books: List<Phrasebook> }

// She knows what kinds of grammar a meal can have.
pub fn Linguist.new(meal: Meal) -> Linguist {
  var books = List<Phrasebook>()
  for verb_place in VerbPlace.all {
    for is_color_first in [true, false] {
      for second_family in possible_families(meal) {
        do_colors_agree = meal != :supper
        books.push(Phrasebook(Grammar {
          verb_place,
          is_color_first,
          do_colors_agree,
          second_family,
        }))
      }
    }
  }

  Linguist { meal, books }
}

fn possible_families(meal: Meal) -> List<List<Tile>> {
  if meal != :banquet { return [[]] }
  var families: List<List<Tile>> = [[]]
  for noun in Vessel.all.map(vessel => Tile.vessel(vessel))
      + Guest.all.map(guest => Tile.guest(guest)) {
    families += families.map(family => family + [noun])
  }

  // It makes no difference which family is called the second, so let that be the cup's.
  families.filter(family => family.has(:vessel(:cup)))
}

type Reading = understood(Errand) | lost(followed: Size)

// What the waiter would make of a sentence, if the theory were true.
fn Linguist.read(self, theory: Theory, spoken: [Syllable]) -> Reading {
  forks = @books[theory.book].forks
  var at = u16(0)
  for i, syllable in spoken {
    meaning = theory.meanings[syllable] else panic("the theory has a hole")
    at = forks[at].next[meaning] else return :lost(i)
  }

  :understood(forks[at].errand else return :lost(spoken.size))
}

fn Linguist.predict(self, theory: Theory, spoken: [Syllable], laid: Table) -> Response {
  match @read(theory, spoken) {
    :understood(errand) => respond(repertoire[errand], laid)
    :lost(followed) => :is_puzzled(followed)
  }
}

fn errands_where(is_wanted: fn(Command) -> Bool) -> List<Errand> {
  var errands = List<Errand>()
  for errand, command in repertoire {
    if is_wanted(command) { errands.push(errand) }
  }

  errands
}

// All that she gets to see of a remark.
data Clue { spoken: List<Syllable>, laid: Table, response: Response }

// Each way to extend these theories so that they explain the clue.
fn Linguist.explain(self, clue: Clue, theories: [Theory]) -> List<Theory> {
  errands = errands_where(command => respond(command, clue.laid) == clue.response)
  var readings = List<Theory>()
  for theory in theories {
    book = @books[theory.book]
    for errand in errands {
      if theory.assuming(book.what_first[errand], clue.spoken) is some(one) { readings.push(one) }
      if theory.assuming(book.goal_first[errand], clue.spoken) is some(one) { readings.push(one) }
    }
  }

  readings
}

fn Linguist.theories(self, clues: [Clue], rack_size: Size) -> List<Theory> {
  var theories = List.filled_by(@books.size, book => Theory { book })
  for clue in clues { theories = @explain(clue, theories) }

  // The syllables that she hasn't heard could go with the other meanings in any order.
  rack = List.filled_by(rack_size, syllable => syllable)
  for meaning in 0..rack_size {
    theories =
      theories.flat_map(theory => rack.filter_map(guess => theory.assuming([meaning], [guess])))
  }

  theories
}

// The waiter always shows what he took such a command to mean.
fn is_clear(command: Command, laid: Table) -> Bool {
  command.descriptions()
    .all(named => named.qualifier is not none and laid.dishes.any(dish => named.fits(dish)))
}

// How many pairs of theories would still be tied after this sentence. Where the waiter gets lost
// tells her as much as what he does.
fn Linguist.ties(self, theories: [Theory], spoken: [Syllable]) -> Int {
  var understood = [0; errand_count], lost = [0; longest_sentence + 1], ties = 0
  for theory in theories {
    edit alike = match @read(theory, spoken) {
      :understood(errand) => understood[errand]
      :lost(followed) => lost[followed]
    }

    ties += alike
    alike += 1
  }

  ties
}

// The first theory's sentence that best tells them all apart.
fn Linguist.best_experiment(self, theories: [Theory], laid: Table) -> List<Syllable> {
  (first, book) = (theories[0], @books[theories[0].book])
  errands_where(command => is_clear(command, laid))
      .flat_map(errand => [
        first.spell(book.what_first[errand]),
        first.spell(book.goal_first[errand]),
      ])
      .min_by(spoken => @ties(theories, spoken))
    else panic("the table is bare")
}

// Plays a round, and returns how many experiments it took her to learn the whole language. It's
// none if she ran out of them, or learned it wrong.
pub fn Linguist.experiments_needed(self, round: Round) -> Int? {
  (grammar, rack) = (round.language.grammar, round.language.rack())
  clues = round.remarks.map(remark => Clue {
    spoken: spell(remark.exchange.sentence, rack),
    laid: remark.exchange.before,
    response: remark.exchange.response,
  })

  var theories = @theories(clues, rack.size), laid = copy round.laid, count = 0
  while theories.size > 1 and count < @meal.experiments {
    spoken = @best_experiment(theories, laid)
    exchange = hear(grammar, laid, spoken.map(syllable => rack[syllable]))
    theories.retain(theory => @predict(theory, spoken, laid) == exchange.response)
    laid = exchange.after
    count += 1
  }

  [learned] = theories else return none
  for errand, command in repertoire {
    sentence = learned.spell(@books[learned.book].what_first[errand])
    if sentence != spell(grammar.say(command, :what), rack) { return none }
  }

  count
}

fn spell(sentence: [Tile], rack: [Tile]) -> List<Syllable> {
  sentence.map(tile => place_of(tile, rack))
}
