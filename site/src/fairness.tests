// Can a round be won without luck? The linguist here sees only what a player does: syllables, and
// what the waiter makes of them. She lists every language that fits the remarks, and spends each
// experiment on a sentence that her theories disagree about.
import ./commands { Command, all_commands }
import ./dishes { Guest, Table, Vessel }
import ./grammar { Grammar, Role, Tile, VerbPlace }
import ./language { all_tiles }
import ./meal { Meal }
import ./round { Round }
import ./waiter { Exchange, Response, hear }

data Theory { grammar: Grammar, syllables: Map<Tile, Text> = Map() }

fn Theory.say(self, command: Command) -> List<Text> {
  @grammar.say(command, :what).map(tile => @syllables[tile])
}

fn Theory.predict(self, spoken: [Text], laid: Table) -> Response {
  meanings = Map.of(@syllables.keys(), tile => (@syllables[tile], tile))
  hear(@grammar, laid, spoken.map(syllable => meanings[syllable])).response
}

// Extends the theory so that these tiles have these syllables, if it can.
fn Theory.assuming(self, tiles: [Tile], spoken: [Text]) -> Theory? {
  if tiles.size != spoken.size { return none }
  var syllables = copy @syllables
  for i, tile in tiles {
    if syllables.any((known, syllable) => (known == tile) != (syllable == spoken[i])) {
      return none
    }

    syllables[tile] = spoken[i]
  }

  Theory { grammar: @grammar, syllables }
}

fn possible_families(meal: Meal) -> List<List<Tile>> {
  if meal != :banquet { return [[]] }
  var families: List<List<Tile>> = [[]]
  for noun in Vessel.all.map(vessel => Tile.vessel(vessel))
      + Guest.all.map(guest => Tile.guest(guest)) {
    families += families.map(family => family + [noun])
  }

  // It makes no difference which family is called the second, so let that be the cup's.
  families.filter(family => family.has(:vessel(:cup)))
}

fn blank_theories(meal: Meal) -> List<Theory> {
  var theories = List<Theory>()
  for verb_place in VerbPlace.all {
    for is_color_first in [true, false] {
      for second_family in possible_families(meal) {
        grammar = Grammar {
          verb_place,
          is_color_first,
          do_colors_agree: meal != :supper,
          second_family,
        }

        theories.push(Theory { grammar })
      }
    }
  }

  theories
}

// The commands that would have had the same effect as this one, in whatever language.
fn explanations(exchange: Exchange) -> List<Command> {
  grammar = Grammar { verb_place: :first, is_color_first: true, do_colors_agree: true }
  all_commands().filter(
    command => hear(grammar, exchange.before, grammar.say(command, :what)).response
      == exchange.response
  )
}

fn spell(round: Round, tiles: [Tile]) -> List<Text> {
  tiles.map(tile => "{round.language.syllable(tile)}")
}

// Each way to extend the theory so that these syllables say one of these commands.
fn Theory.readings(self, spoken: [Text], commands: [Command]) -> List<Theory> {
  var readings = List<Theory>()
  for command in commands {
    for leading in Role.all {
      if @assuming(@grammar.say(command, leading), spoken) is some(reading) {
        readings.push(reading)
      }
    }
  }

  readings
}

// Each way to give this meaning to one of the rack's syllables.
fn Theory.guesses(self, tile: Tile, rack: [Text]) -> List<Theory> {
  rack.filter_map(syllable => @assuming([tile], [syllable]))
}

fn theories_from_remarks(meal: Meal, round: Round) -> List<Theory> {
  var theories = blank_theories(meal)
  for remark in round.remarks {
    (spoken, commands) = (spell(round, remark.exchange.sentence), explanations(remark.exchange))
    theories = theories.flat_map(theory => theory.readings(spoken, commands))
  }

  rack = spell(round, round.language.rack())
  for tile in all_tiles[..rack.size] {
    theories = theories.flat_map(theory => theory.guesses(tile, rack))
  }

  theories
}

// The waiter always shows what he took such a command to mean.
fn is_clear(command: Command, laid: Table) -> Bool {
  command.descriptions()
    .all(named => named.color is not none and laid.dishes.any(dish => named.fits(dish)))
}

// The first theory's sentence that the rest are most evenly split on.
fn best_experiment(theories: [Theory], laid: Table) -> List<Text> {
  clear = all_commands().filter(command => is_clear(command, laid))
  command = clear.min_by(command => {
    spoken = theories[0].say(command)
    (2 * theories.count(theory => theory.say(command) == spoken) - theories.size).abs()
  })

  theories[0].say(command else panic("the table is bare"))
}

fn experiments_needed(meal: Meal, seed: Int) -> Int {
  round = Round(meal, seed)
  tiles = Map.of(round.language.rack(), tile => ("{round.language.syllable(tile)}", tile))
  var theories = theories_from_remarks(meal, round), laid = copy round.laid, count = 0
  while theories.size > 1 and count <= meal.experiments {
    spoken = best_experiment(theories, laid)
    exchange = hear(round.language.grammar, laid, spoken.map(syllable => tiles[syllable]))
    theories.retain(theory => theory.predict(spoken, laid) == exchange.response)
    laid = exchange.after
    count += 1
  }

  for command in all_commands() {
    expect theories[0].say(command) == spell(round, round.language.grammar.say(command, :what))
  }

  count
}

test "the remarks never give the whole language away, but it can be worked out with room to spare" {
  set_time_limit(3m)
  meal = each(Meal.all)
  for seed in 0..20 {
    expect 1 <= experiments_needed(meal, seed) <= meal.experiments - 2
  }
}
