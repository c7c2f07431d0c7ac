// Every evening that the player has had, and where they're sitting now.
import json { Json }
import ./evening { Evening, Invitation, Turn }

pub type Guestbook {
  // This is none until the player first sits down.
  pub readonly seat: Invitation?,
  // These are in the order that they were last sat at, with the latest at the end.
  pub readonly kept: Map<Invitation, Evening>,
}
  claim every invitation, evening in @kept { evening.invitation == invitation }
  // Nothing wins back an experiment or an answer, in any round.
  claim every method {
    every invitation, was in old @kept {
      @kept.get(invitation) is some(now) and carries_on(was, now)
    }
  }
  // Only the evening that the player is sitting at can change.
  claim every method {
    every invitation: Invitation {
      old @seat == invitation or identical(@kept.get(invitation), old @kept.get(invitation))
    }
  }

pub Guestbook is Json

spec fn carries_on(was: Evening, now: Evening) -> Bool {
  now.experiments.starts_with(was.experiments)
    and now.answers.starts_with(was.answers)
    and (was.stage == :experimenting
      or (now.stage != :experimenting and now.experiments == was.experiments))
}

spec fn after(was: Evening, turn: Turn) -> (Evening, Bool) {
  var now = was
  is_taken = now.play(turn)
  (now, is_taken)
}

// A guestbook begins with an evening that was saved by itself, if there is one (see saving.stet).
pub fn Guestbook.new(earlier: Evening?) -> Guestbook {
  claim result.current() == earlier
  claim if earlier is some(evening) and evening.is_touched() {
    result.kept.get(evening.invitation) == evening
  }

  var kept = Map<Invitation, Evening>()
  if earlier is some(evening) and evening.is_touched() { kept[evening.invitation] = evening }
  Guestbook { seat: earlier?.invitation, kept }
}

pub fn Guestbook.current(self) -> Evening? {
  seat = try @seat
  @kept.get(seat) else Evening(seat)
}

pub fn Guestbook.sit_down(edit self, chosen: Invitation) {
  claim @seat == chosen and @kept == old @kept
  claim @current() == (old @kept.get(chosen) else Evening(chosen))
  claim if @kept.has(chosen) {
    @kept.keys() == (old @kept).keys().filter(other => other != chosen) + [chosen]
  } else {
    identical(@kept, old @kept)
  }

  @seat = chosen
  evening = copy @kept.get(chosen) else return
  @kept.retain((invitation, _) => invitation != chosen)
  prove @kept.keys() == (old @kept).keys().filter(other => other != chosen)
  @kept[chosen] = evening
}

// Returns false if the turn can't be taken. A tab that has fallen behind may mean it for a table
// that the player has left.
pub fn Guestbook.play(edit self, meant_for: Invitation, turn: Turn) -> Bool {
  claim @seat == old @seat and @kept.keys().starts_with((old @kept).keys())
  claim if @seat != meant_for { not result and identical(self, old self) }
  claim if @seat == meant_for and old @current() is some(was) {
    (now, is_taken) = after(was, turn)
    @current() == now
      and result == is_taken
      and @kept.has(meant_for) == (now.is_touched() or (old @kept).has(meant_for))
  }

  if @seat != meant_for { return false }
  var evening = @current() else return false
  was_taken = evening.play(turn)
  if evening.is_touched() or @kept.has(meant_for) { @kept[meant_for] = evening }
  was_taken
}
