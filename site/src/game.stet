// The evening in progress: what the page shows of it, and the turns that the player takes in it.
import ./draft
import ./evening { Evening, Invitation }
import ./grammar { Tile }
import ./performance { Act }
import ./round { Round }
import ./saving { is_kept, save_seat, save_turn }

// This dresses the set until a first evening has begun.
const rehearsal = Evening(Invitation { meal: :supper, seed: 1 })

pub live has_begun = saving.current_evening is not none
pub live progress = saving.current_evening else rehearsal
pub live is_over = @progress.stage == :over
live invitation = @progress.invitation
pub live current = Round(@invitation.meal, @invitation.seed)

pub live experiments = @progress.experiments_heard(@current)
pub live answers = @progress.answers_heard(@current)
pub live score = @progress.score(@current)
pub live laid = @progress.table_now(@current)

// What was last said to the table as it's now laid.
pub live latest = match @progress.stage {
  :experimenting => @experiments.last()
  :asked | :over => none
  :judged => @answers.last()?.exchange
}

pub fn syllable(tile: Tile) -> Text { @current.language.syllable(tile) }

pub fn guess(tile: Tile) -> Tile? { @progress.notes.get(tile) }

pub fn note(tile: Tile, meaning: Tile?) { _ = save_turn(@invitation, :note(tile, meaning)) }

// A half-made sentence lasts until its turn has gone, in this tab or another. Notes don't matter.
task clear_the_rail {
  restart on @invitation, @progress.stage, @progress.experiments.size, @progress.answers.size

  draft.clear()
}

pub fn sit_down(chosen: Invitation) {
  save_seat(chosen)
  if is_kept(chosen) { performance.stop() } else { play_remarks() }
}

pub fn play_remarks() {
  performance.play(@current.remarks.map(remark => Act {
    exchange: remark.exchange,
    speaker: remark.speaker,
  }))
}

// A replay belongs to the table that's being cleared.
pub fn move_on() {
  _ = save_turn(@invitation, :move_on)
  performance.stop()
}

pub fn speak() {
  if not save_turn(@invitation, :speak(draft.shown_sentence)) { return }
  if @latest is some(exchange) { performance.play([Act { exchange, is_replay: false }]) }
}
