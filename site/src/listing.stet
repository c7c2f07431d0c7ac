// Which kept evenings are under "Your tables". One that's removed stays in the guestbook, or its
// invitation would win back its experiments.
import json { Json }
import ./evening { Evening, Invitation }
import ./guestbook { Guestbook }

pub type Listing { removed: Set<Invitation> }

pub Listing is Json

pub fn Listing.new() -> Listing {
  claim result.removed.is_empty()

  Listing { removed: Set() }
}

// The one that was last sat at comes first.
pub fn Listing.rows(self, book: Guestbook) -> List<Evening> {
  claim every invitation, evening in book.kept {
    result.has(evening) == not @removed.has(invitation)
  }

  book.kept.values().reversed().filter(evening => not @removed.has(evening.invitation))
}

// Returns false if the player is sitting at that table, or has played there since they were asked.
pub fn Listing.remove(edit self, book: Guestbook, asked_about: Evening) -> Bool {
  spec table = asked_about.invitation
  claim result == (book.seat != table and book.kept.get(table) == asked_about)
  claim every other: Invitation {
    @removed.has(other) == ((old @removed).has(other) or (result and other == table))
  }

  invitation = asked_about.invitation
  if book.seat == invitation or book.kept.get(invitation) != asked_about { return false }
  @removed.add(invitation)
  true
}

pub fn Listing.put_back(edit self, chosen: Invitation) {
  claim every other: Invitation {
    @removed.has(other) == ((old @removed).has(other) and other != chosen)
  }

  @removed.swap_remove(chosen)
}
