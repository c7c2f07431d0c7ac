// The evening in progress. It's saved at each change, so a reload can't win back an experiment.
import storage
import ./draft
import ./evening { Evening, Invitation }
import ./grammar { Tile }
import ./performance { Act }
import ./round { Round }

// This dresses the set until a first evening has begun.
const rehearsal = Invitation { meal: :supper, seed: 1 }

live saved = storage.slot("evening", Evening(rehearsal), on.outside_change: clear_the_stage())

pub live progress = @saved.value
live invitation = @progress.invitation
pub live current = Round(@invitation.meal, @invitation.seed)

pub live experiments = @progress.experiments_heard(@current)
pub live laid = @progress.table_now(@current)

// What was last said to the table as it's now laid.
pub live latest = @experiments.last()

pub fn syllable(tile: Tile) -> Text { @current.language.syllable(tile) }

pub fn guess(tile: Tile) -> Tile? { @progress.notes.get(tile) }

pub fn note(tile: Tile, meaning: Tile?) { @saved.change(it => it.note(tile, meaning)) }

fn clear_the_stage() {
  draft.clear()
  performance.stop()
}

pub fn speak() {
  sentence = copy draft.sentence
  if not @saved.change(it => it.speak(sentence)) { return }
  draft.clear()
  if @latest is some(exchange) { performance.play([Act { exchange, is_replay: false }]) }
}
