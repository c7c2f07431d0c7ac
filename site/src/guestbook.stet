// Where the player is sitting. This is all that's saved.
import json { Json }
import ./evening { Evening, Invitation, Turn }

// There's no current evening until the player first sits down.
pub type Guestbook { pub readonly current: Evening? }

pub Guestbook is Json

// A guestbook begins with the one evening that the first release saved, if there is one.
pub fn Guestbook.new(earlier: Evening?) -> Guestbook {
  claim result.current == earlier

  Guestbook { current: earlier }
}

// An evening only makes way for another round, and never for a second try at its own.
pub fn Guestbook.sit_down(edit self, chosen: Invitation) {
  claim if (old @current)?.invitation == chosen {
    identical(self, old self)
  } else {
    @current == Evening(chosen)
  }

  if @current?.invitation != chosen { @current = Evening(chosen) }
}

// Returns false if the turn can't be taken.
pub fn Guestbook.play(edit self, turn: Turn) -> Bool {
  if edit @current is some(evening) { evening.play(turn) } else { false }
}
