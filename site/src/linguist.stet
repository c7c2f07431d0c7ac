// Can a round be won without luck? The linguist here sees only what a player does: syllables, and
// what the waiter makes of them. She lists every language that fits the remarks, and spends each
// experiment on a sentence that her theories disagree about.
//
// The page doesn't use her. She's for fairness.tests, and for slow/every_round.stet.
import ./commands { Command, all_commands }
import ./dishes { Guest, Table, Vessel }
import ./grammar { Grammar, Role, Tile, VerbPlace }
import ./language { all_tiles }
import ./meal { Meal }
import ./round { Round }
import ./waiter { Exchange, Response, hear, respond }

// She has three million rounds to play, so she works with small numbers. A meaning is a place in
// `all_tiles`, a syllable is a place on the rack, and an errand is a place in `repertoire`.
type Meaning = Size
type Syllable = Size
type Errand = Size

const repertoire = all_commands()

// How one grammar words each errand, with either phrase leading.
data Phrasebook { what_first: List<List<Meaning>>, goal_first: List<List<Meaning>> }

fn Phrasebook.new(grammar: Grammar) -> Phrasebook {
  Phrasebook { what_first: wordings(grammar, :what), goal_first: wordings(grammar, :goal) }
}

fn wordings(grammar: Grammar, leading: Role) -> List<List<Meaning>> {
  repertoire.map(command => grammar.say(command, leading).map(tile => place_of(tile, all_tiles)))
}

fn place_of<T: Equal>(item: T, items: [T]) -> Size { items.find(item) else panic("it isn't there") }

// What the waiter would do, if this were his grammar.
fn Phrasebook.predict(self, sentence: [Meaning], laid: Table) -> Response {
  var followed = 0
  for errand, command in repertoire {
    if @what_first[errand] == sentence or @goal_first[errand] == sentence {
      return respond(command, laid)
    }

    followed = max(followed, shared_start(@what_first[errand], sentence))
    followed = max(followed, shared_start(@goal_first[errand], sentence))
  }

  :is_puzzled(followed)
}

fn shared_start(a: [Meaning], b: [Meaning]) -> Int {
  var count = 0
  while count < min(a.size, b.size) and a[count] == b[count] { count += 1 }
  count
}

// A guess at a language: one of her phrasebooks, and the syllable for each meaning.
data Theory { book: Size, syllables: [Syllable?; 17] = [none; 17] }

// Extends the theory so that these meanings have these syllables, if it can.
fn Theory.assuming(self, meanings: [Meaning], spoken: [Syllable]) -> Theory? {
  if meanings.size != spoken.size { return none }
  var syllables = @syllables
  for i, meaning in meanings {
    if syllables[meaning] == spoken[i] { continue }
    if syllables[meaning] is not none or syllables.has(spoken[i]) { return none }
    syllables[meaning] = spoken[i]
  }

  Theory { book: @book, syllables }
}

pub type Linguist { meal: Meal, books: List<Phrasebook> }

// She knows what kinds of grammar a meal can have.
pub fn Linguist.new(meal: Meal) -> Linguist {
  var books = List<Phrasebook>()
  for verb_place in VerbPlace.all {
    for is_color_first in [true, false] {
      for second_family in possible_families(meal) {
        do_colors_agree = meal != :supper
        books.push(Phrasebook(Grammar {
          verb_place,
          is_color_first,
          do_colors_agree,
          second_family,
        }))
      }
    }
  }

  Linguist { meal, books }
}

fn possible_families(meal: Meal) -> List<List<Tile>> {
  if meal != :banquet { return [[]] }
  var families: List<List<Tile>> = [[]]
  for noun in Vessel.all.map(vessel => Tile.vessel(vessel))
      + Guest.all.map(guest => Tile.guest(guest)) {
    families += families.map(family => family + [noun])
  }

  // It makes no difference which family is called the second, so let that be the cup's.
  families.filter(family => family.has(:vessel(:cup)))
}

fn Linguist.say(self, theory: Theory, errand: Errand) -> List<Syllable> {
  @books[theory.book].what_first[errand].map(
    meaning => theory.syllables[meaning] else panic("the theory has a hole")
  )
}

fn Linguist.would_say(self, theory: Theory, errand: Errand, spoken: [Syllable]) -> Bool {
  wording = @books[theory.book].what_first[errand]
  if wording.size != spoken.size { return false }
  for i, meaning in wording {
    if theory.syllables[meaning] != spoken[i] { return false }
  }

  true
}

fn Linguist.predict(self, theory: Theory, spoken: [Syllable], laid: Table) -> Response {
  @books[theory.book].predict(spoken.map(heard => place_of(some(heard), theory.syllables)), laid)
}

fn errands_where(is_wanted: fn(Command) -> Bool) -> List<Errand> {
  var errands = List<Errand>()
  for errand, command in repertoire {
    if is_wanted(command) { errands.push(errand) }
  }

  errands
}

// All that she gets to see of a remark.
data Clue { spoken: List<Syllable>, laid: Table, response: Response }

// Each way to extend these theories so that they explain the clue.
fn Linguist.explain(self, clue: Clue, theories: [Theory]) -> List<Theory> {
  errands = errands_where(command => respond(command, clue.laid) == clue.response)
  var readings = List<Theory>()
  for theory in theories {
    book = @books[theory.book]
    for errand in errands {
      if theory.assuming(book.what_first[errand], clue.spoken) is some(one) { readings.push(one) }
      if theory.assuming(book.goal_first[errand], clue.spoken) is some(one) { readings.push(one) }
    }
  }

  readings
}

fn Linguist.theories(self, clues: [Clue], rack_size: Size) -> List<Theory> {
  var theories = List.filled_by(@books.size, book => Theory { book })
  for clue in clues { theories = @explain(clue, theories) }

  // The syllables that she hasn't heard could go with the other meanings in any order.
  rack = List.filled_by(rack_size, syllable => syllable)
  for meaning in 0..rack_size {
    theories =
      theories.flat_map(theory => rack.filter_map(guess => theory.assuming([meaning], [guess])))
  }

  theories
}

// The waiter always shows what he took such a command to mean.
fn is_clear(command: Command, laid: Table) -> Bool {
  command.descriptions()
    .all(named => named.color is not none and laid.dishes.any(dish => named.fits(dish)))
}

// The first theory's sentence that the rest are most evenly split on.
fn Linguist.best_experiment(self, theories: [Theory], laid: Table) -> List<Syllable> {
  best = errands_where(command => is_clear(command, laid)).min_by(errand => {
    spoken = @say(theories[0], errand)
    (2 * theories.count(theory => @would_say(theory, errand, spoken)) - theories.size).abs()
  })

  @say(theories[0], best else panic("the table is bare"))
}

// Plays a round, and returns how many experiments it took her to learn the whole language. It's
// none if she ran out of them, or learned it wrong.
pub fn Linguist.experiments_needed(self, seed: Int) -> Int? {
  round = Round(@meal, seed)
  (grammar, rack) = (round.language.grammar, round.language.rack())
  clues = round.remarks.map(remark => Clue {
    spoken: spell(remark.exchange.sentence, rack),
    laid: remark.exchange.before,
    response: remark.exchange.response,
  })

  var theories = @theories(clues, rack.size), laid = copy round.laid, count = 0
  while theories.size > 1 and count < @meal.experiments {
    spoken = @best_experiment(theories, laid)
    exchange = hear(grammar, laid, spoken.map(syllable => rack[syllable]))
    theories.retain(theory => @predict(theory, spoken, laid) == exchange.response)
    laid = exchange.after
    count += 1
  }

  [learned] = theories else return none
  for errand, command in repertoire {
    if not @would_say(learned, errand, spell(grammar.say(command, :what), rack)) { return none }
  }

  count
}

fn spell(sentence: [Tile], rack: [Tile]) -> List<Syllable> {
  sentence.map(tile => place_of(tile, rack))
}
