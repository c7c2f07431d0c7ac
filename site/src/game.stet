// The evening in progress, and those that are kept. They're saved at each change, so a reload can't
// win back an experiment.
import storage
import ./draft
import ./evening { Evening, Invitation, Turn }
import ./grammar { Tile }
import ./guestbook { Guestbook }
import ./listing { Listing }
import ./performance { Act }
import ./round { Round }

// This dresses the set until a first evening has begun.
const rehearsal = Evening(Invitation { meal: :supper, seed: 1 })

// The first release saved its one evening here, and the second its guestbook. A tab that still has
// one of them would write over anything that it can't read, such as a feast. So this release has a
// key of its own, and only reads theirs until it has saved something.
live first_save = storage.slot("evening", rehearsal)

live second_save =
  storage.slot("guestbook", Guestbook(@first_save.found), on.outside_change: follow_older_tab())

// A slot doesn't save its default over text that it can't read, so that mustn't be a new evening.
live saved = storage.slot("guestbook-2", @second_save.value, on.outside_change: performance.stop())

// This is saved apart, since a tab that has the third release would drop it from the guestbook.
live listing = storage.slot("listing", Listing())

fn follow_older_tab() {
  if @saved.found is none { performance.stop() }
}

pub live has_begun = @saved.value.seat is not none
pub live progress = @saved.value.current() else rehearsal
pub live is_over = @progress.stage == :over
live invitation = @progress.invitation
pub live current = Round(@invitation.meal, @invitation.seed)

pub live listed = @listing.value.rows(@saved.value)

pub live experiments = @progress.experiments_heard(@current)
pub live answers = @progress.answers_heard(@current)
pub live score = @progress.score(@current)
pub live laid = @progress.table_now(@current)

// What was last said to the table as it's now laid.
pub live latest = match @progress.stage {
  :experimenting => @experiments.last()
  :asked | :over => none
  :judged => @answers.last()?.exchange
}

pub fn syllable(tile: Tile) -> Text { @current.language.syllable(tile) }

pub fn guess(tile: Tile) -> Tile? { @progress.notes.get(tile) }

pub fn is_kept(wanted: Invitation) -> Bool { @saved.value.kept.has(wanted) }

// Only these three can change what's saved, as app.stet claims. Keep them to passing changes on,
// since that is where the proof stops.
fn save_seat(chosen: Invitation) {
  @listing.change(it => it.put_back(chosen))
  @saved.change(it => it.sit_down(chosen))
}

fn save_turn(meant_for: Invitation, turn: Turn) -> Bool {
  @saved.change(it => it.play(meant_for, turn))
}

pub fn save_removal(asked_about: Evening) -> Bool {
  claim never uses Guestbook.play
  claim never uses Guestbook.sit_down

  // This tab may not have heard yet that another has sat down there.
  @saved.read_again()
  book = @saved.value
  @listing.change(it => it.remove(book, asked_about))
}

pub fn note(tile: Tile, meaning: Tile?) { _ = save_turn(@invitation, :note(tile, meaning)) }

// A half-made sentence lasts until its turn has gone, in this tab or another. Notes don't matter.
task clear_the_rail {
  restart on @invitation, @progress.stage, @progress.experiments.size, @progress.answers.size

  draft.clear()
}

pub fn sit_down(chosen: Invitation) {
  save_seat(chosen)
  if is_kept(chosen) { performance.stop() } else { play_remarks() }
}

pub fn play_remarks() {
  performance.play(@current.remarks.map(remark => Act {
    exchange: remark.exchange,
    speaker: remark.speaker,
  }))
}

// A replay belongs to the table that's being cleared.
pub fn move_on() {
  _ = save_turn(@invitation, :move_on)
  performance.stop()
}

pub fn speak() {
  if not save_turn(@invitation, :speak(draft.sentence)) { return }
  if @latest is some(exchange) { performance.play([Act { exchange, is_replay: false }]) }
}
