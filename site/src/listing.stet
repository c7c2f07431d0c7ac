// Which kept evenings are under "Your tables". One that's removed stays in the guestbook, or its
// invitation would win back its experiments.
import json { Json }
import ./evening { Evening, Invitation }
import ./guestbook { Guestbook }

pub type Listing { removed: Set<Invitation> }
  // Nothing else takes a row off the list.
  claim every method except [remove] {
    every invitation: Invitation {
      (old @removed).has(invitation) or not @removed.has(invitation)
    }
  }

pub Listing is Json

pub fn Listing.new() -> Listing {
  claim result.removed.is_empty()

  Listing { removed: Set() }
}

// The one that was last sat at comes first.
pub fn Listing.rows(self, book: Guestbook) -> List<Evening> {
  claim every invitation, evening in book.kept {
    result.has(evening) == not @removed.has(invitation)
  }

  book.kept.values().reversed().filter(evening => not @removed.has(evening.invitation))
}

// Returns false if the player is sitting at that table, or has played there since they were asked.
pub fn Listing.remove(edit self, book: Guestbook, asked_about: Evening) -> Bool {
  spec unwanted = asked_about.invitation
  claim result == (book.seat != unwanted and book.kept.get(unwanted) == asked_about)
  claim every other: Invitation {
    @removed.has(other) == ((old @removed).has(other) or (result and other == unwanted))
  }

  // The other rows are as they were, and in the same order.
  claim if result {
    @rows(book) == (old self).rows(book).filter(row => row.invitation != unwanted)
  } else {
    identical(self, old self)
  }

  invitation = asked_about.invitation
  if book.seat == invitation or book.kept.get(invitation) != asked_about { return false }
  spec before = @removed
  @removed.add(invitation)
  proof one_fewer(book.kept.values().reversed(), before, @removed, invitation)
  true
}

proof fn one_fewer(
  evenings: [Evening],
  before: Set<Invitation>,
  after: Set<Invitation>,
  unwanted: Invitation,
) {
  require every other: Invitation { after.has(other) == (before.has(other) or other == unwanted) }

  claim identical(
    evenings.filter(evening => not after.has(evening.invitation)),
    evenings
      .filter(evening => not before.has(evening.invitation))
      .filter(row => row.invitation != unwanted),
  )

  if evenings.size > 0 {
    one_fewer(evenings[..evenings.size - 1], before, after, unwanted)
  }
}

pub fn Listing.put_back(edit self, chosen: Invitation) {
  claim every other: Invitation {
    @removed.has(other) == ((old @removed).has(other) and other != chosen)
  }

  @removed.swap_remove(chosen)
}
