// What the player has done in a round. This is all that's saved of it, and the rest is worked out
// from this.
import json { Json }
import ./dishes { Table }
import ./grammar { Tile }
import ./meal { Meal }
import ./requests { request_count }
import ./round { Round }
import ./waiter { Exchange, hear }

// An invitation is all that a friend needs to play the same round.
pub data Invitation is Json { meal: Meal, seed: Int }

pub fn Invitation.code(self) -> Text { "{@meal.name}-{@seed}" }

pub fn Invitation.read(code: Str) -> Invitation? {
  (meal, seed) = code.cut('-')
  Invitation { meal: try Meal.from_name(meal), seed: try (try seed).to_int() }
}

pub type Stage is Json = experimenting | asked | judged | over

pub type Evening {
  pub readonly invitation: Invitation,
  pub readonly stage: Stage = :experimenting,
  pub readonly experiments: List<List<Tile>> = [],
  pub readonly answers: List<List<Tile>> = [],
  // What the player thinks that each tile means.
  pub readonly notes: Map<Tile, Tile> = Map(),
}
  claim @experiments.size <= @invitation.meal.experiments
  claim match @stage {
    :experimenting => @answers.size == 0
    :asked => @answers.size < request_count
    :judged => 1 <= @answers.size <= request_count
    :over => @answers.size == request_count
  }
  // The language stays the same, and nothing that was said can be taken back.
  claim every method { @invitation == old @invitation }
  claim every method { @experiments.starts_with(old @experiments) }
  claim every method { @answers.starts_with(old @answers) }
  // Once the host has spoken, there are no more experiments.
  claim every method {
    old @stage == :experimenting or (@stage != :experimenting and @experiments == old @experiments)
  }

pub Evening is Json

pub fn Evening.new(invitation: Invitation) -> Evening {
  claim result.invitation == invitation and result.stage == :experimenting
  claim result.experiments.is_empty() and result.notes.size == 0

  Evening { invitation }
}

pub fn Evening.experiments_left(self) -> Int { @invitation.meal.experiments - @experiments.size }

pub fn Evening.may_speak(self) -> Bool {
  @stage == :asked or (@stage == :experimenting and @experiments_left() > 0)
}

// Whether the player has said something, noted a guess or faced the host.
pub fn Evening.is_touched(self) -> Bool {
  claim result == (self != Evening(@invitation))

  @stage != :experimenting or not @experiments.is_empty() or @notes.size > 0
}

// Returns false if the player may not speak now.
pub fn Evening.speak(edit self, sentence: [Tile]) -> Bool {
  spec has_turn = old @stage == :asked
    or (old @stage == :experimenting and old @experiments.size < (old @invitation).meal.experiments)
  claim result == (has_turn and not sentence.is_empty())
  claim result == (old @may_speak() and not sentence.is_empty())
  claim result or identical(self, old self)
  claim identical(@notes, old @notes)
  claim if result and old @stage == :asked {
    @stage == :judged and @answers == old @answers + [sentence]
  }

  claim if result and old @stage != :asked {
    @stage == :experimenting and @experiments == old @experiments + [sentence]
  }

  if sentence.is_empty() or not @may_speak() { return false }
  if @stage == :asked {
    @answers.push(sentence)
    @stage = :judged
  } else {
    @experiments.push(sentence)
  }

  true
}

// Goes on to the host's next request, or to the end. A request can't be skipped.
pub fn Evening.move_on(edit self) {
  claim identical(self, Evening { ..old self, stage: @stage })
  claim @stage == if @answers.size == request_count { :over } else { :asked }

  if @stage is :experimenting | :judged {
    @stage = if @answers.size < request_count { :asked } else { :over }
  }
}

pub fn Evening.note(edit self, tile: Tile, guess: Tile?) {
  // A guess costs no turn, and can't be corrected once the dictionary is open.
  claim identical(self, Evening { ..old self, notes: @notes })
  claim if @stage == :over { identical(self, old self) } else { @notes.get(tile) == guess }
  claim every other: Tile { other == tile or @notes.get(other) == old @notes.get(other) }

  if @stage == :over { return }
  match guess {
    some(meaning) => @notes[tile] = meaning
    none => _ = @notes.swap_remove(tile)
  }
}

// All that a player can do in an evening.
pub type Turn = note(Tile, guess: Tile?) | speak(sentence: List<Tile>) | move_on

// Returns false if the turn is to speak, and the player may not.
pub fn Evening.play(edit self, turn: Turn) -> Bool {
  // The record gains the sentence that was spoken, and nothing else.
  claim if turn is :speak(sentence) { result == (old @may_speak() and not sentence.is_empty()) }
  claim if turn is :speak(sentence) and result {
    @experiments + @answers == old @experiments + old @answers + [sentence]
  } else {
    @experiments == old @experiments and @answers == old @answers
  }

  // No guess is lost but the one that's being changed.
  claim every tile: Tile {
    turn is :note(noted, _) and noted == tile or @notes.get(tile) == old @notes.get(tile)
  }

  // Experiments are only given up by moving on.
  claim if old @stage == :experimenting { (@stage == :experimenting) == (turn != :move_on) }

  match turn {
    :note(tile, guess) => @note(tile, guess)
    :speak(sentence) => return @speak(sentence)
    :move_on => @move_on()
  }

  true
}

// Which request is on the table, counting from 0.
pub fn Evening.course(self) -> Int? {
  claim if result is some(course) { 0 <= course < request_count }

  match @stage {
    :experimenting => none
    :asked => @answers.size
    :judged | :over => @answers.size - 1
  }
}

// Each experiment starts from the table that the last one left.
pub fn Evening.experiments_heard(self, round: Round) -> List<Exchange> {
  claim result.size == @experiments.size
  claim every i, exchange in result {
    exchange == hear(
      round.language.grammar,
      if i == 0 { round.laid } else { result[i - 1].after },
      @experiments[i],
    )
  }

  var heard = List<Exchange>()
  for sentence in @experiments {
    laid = heard.last()?.after else round.laid
    heard.push(hear(round.language.grammar, laid, sentence))
  }

  heard
}

pub data Answer { exchange: Exchange, is_right: Bool }

// Any sentence that leaves the table looking as the host wanted it is right.
pub fn Evening.answers_heard(self, round: Round) -> List<Answer> {
  claim result.size == @answers.size
  claim every i, answer in result {
    answer.exchange == hear(round.language.grammar, round.requests[i].laid, @answers[i])
      and answer.is_right == answer.exchange.after.looks_like(round.requests[i].wanted)
  }

  List.filled_by(@answers.size, i => {
    request = round.requests[i]
    exchange = hear(round.language.grammar, request.laid, @answers[i])
    Answer { exchange, is_right: exchange.after.looks_like(request.wanted) }
  })
}

pub fn Evening.score(self, round: Round) -> Int {
  @answers_heard(round).count(answer => answer.is_right)
}

// The table that the next sentence would act on, or that the last answer left.
pub fn Evening.table_now(self, round: Round) -> Table {
  // When the host asks, it's the table that the answer will be judged on.
  claim if @stage == :asked {
    @course() == @answers.size and result == round.requests[@answers.size].laid
  }

  // Until then, it's the one that the next experiment will be heard on.
  claim if @stage == :experimenting {
    result
      == if @experiments.is_empty() {
        round.laid
      } else {
        @experiments_heard(round)[@experiments.size - 1].after
      }
  }

  course = @course() else return @experiments_heard(round).last()?.after else round.laid
  if @stage == :asked {
    round.requests[course].laid
  } else {
    @answers_heard(round)[course].exchange.after
  }
}

// A request's solution is never silence, which can't be spoken, and it's judged right.
pub proof fn solution_is_right(evening: Evening, round: Round, course: Size) {
  require course < evening.answers.size

  claim if evening.answers[course] == round.requests[course].solution {
    evening.answers_heard(round)[course].is_right
  }

  claim not round.requests[course].solution.is_empty()
}
