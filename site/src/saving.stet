// All that the page keeps in the browser. Each change is saved at once, so a reload can't win back
// an experiment, and every other tab follows it. There are four keys:
//
//   Key            What it holds                                       The page
//   "guestbook-2"  The Guestbook: the player's seat and kept evenings  reads and writes it
//   "listing"      The Listing: which rows have been removed           reads and writes it
//   "guestbook"    A Guestbook from before there were feasts           only reads it
//   "evening"      One Evening, from before there was a guestbook      only reads it
//
// While "guestbook-2" is missing or damaged, the page starts from "guestbook", or else from
// "evening". A save that finds damaged text first copies it aside, as to "guestbook-2.unread".
//
// There are so many because a tab may still be running an older version of the page, which writes
// over what it can't read, such as a feast, and drops any field that it doesn't know. So whatever
// such a tab would spoil goes under a key that it has never heard of.
import storage
import ./evening { Evening, Invitation, Turn }
import ./guestbook { Guestbook }
import ./listing { Listing }
import ./performance

// A slot has to have a default, but only what this one finds is used.
live old_evening = storage.slot("evening", Evening(Invitation { meal: :supper, seed: 1 }))

live old_guestbook =
  storage.slot("guestbook", Guestbook(@old_evening.found), on.outside_change: follow_older_tab())

// A slot doesn't save its default over text that it can't read, so that mustn't be a new evening.
live book = storage.slot("guestbook-2", @old_guestbook.value, on.outside_change: performance.stop())

live removals = storage.slot("listing", Listing())

fn follow_older_tab() {
  if @book.found is none { performance.stop() }
}

// This is none until the player first sits down.
pub live current_evening = @book.value.current()

pub live table_rows = @removals.value.rows(@book.value)

pub fn is_kept(wanted: Invitation) -> Bool { @book.value.kept.has(wanted) }

// Only these three can change what's saved, and app.stet claims who may call each. Keep them to
// passing changes on, since that is where the proof stops.
pub fn save_seat(chosen: Invitation) {
  @removals.change(it => it.put_back(chosen))
  @book.change(it => it.sit_down(chosen))
}

pub fn save_turn(meant_for: Invitation, turn: Turn) -> Bool {
  @book.change(it => it.play(meant_for, turn))
}

pub fn save_removal(asked_about: Evening) -> Bool {
  claim never uses Guestbook.play
  claim never uses Guestbook.sit_down

  // This tab may not have heard yet that another has sat down there.
  @book.read_again()
  latest = @book.value
  @removals.change(it => it.remove(latest, asked_about))
}
