// The rail, where the player strings tiles into a sentence.
import extra/sortable
import ./grammar { Tile, longest_sentence }

// A tile that's taken from the middle leaves a gap for the next one, so that it's easy to change
// one word. A tile can be used twice, so each slot has an id to be dragged by.
pub data Slot { key id: Int, tile: Tile? }

pub type Rail { pub readonly slots: List<Slot> = [], next_id: Int = 0 }
  claim @slots.size <= longest_sentence
  // There's never a gap at the end.
  claim if @slots.last() is some(last) { last.tile is not none }

pub fn Rail.new() -> Rail {
  claim result.slots.is_empty()

  Rail {}
}

// The gaps aren't spoken.
pub fn Rail.sentence(self) -> List<Tile> { @slots.filter_map(slot => slot.tile) }

pub fn Rail.is_full(self) -> Bool { @sentence().size >= longest_sentence }

spec fn has_gap(rail: Rail) -> Bool {
  any slot in rail.slots { slot.tile is none }
}

// Puts the tile in the first gap, or else at the end if there's room.
pub fn Rail.add(edit self, tile: Tile) {
  claim if not has_gap(old self) and not old @is_full() {
    @sentence() == old @sentence() + [tile] and not has_gap(self)
  }

  claim if (old @slots).find_where(slot => slot.tile is none) is some(gap) {
    @slots.size == old @slots.size and every i, slot in @slots {
      slot.tile == if i == gap { some(tile) } else { old @slots[i].tile }
    }
  }

  claim if old @is_full() { identical(self, old self) }

  if @slots.find_where(slot => slot.tile is none) is some(gap) {
    @slots[gap].tile = tile
  } else if not @is_full() {
    @slots.push(Slot { id: @next_id, tile })
    @next_id += 1
  }
}

// Any sentence that isn't too long can be strung, a tile at a time, and comes out just as it went
// in.
pub fn Rail.replace_with(edit self, tiles: [Tile]) {
  claim if tiles.size <= longest_sentence { @sentence() == tiles }

  @clear()
  for tile in tiles { @add(tile) }
}

// Takes the slot's tile out, or closes it up if it's already a gap.
pub fn Rail.remove(edit self, id: Int) {
  at = @slots.find_where(slot => slot.id == id) else return
  if @slots[at].tile is none { _ = @slots.remove(at) } else { @slots[at].tile = none }
  trim(edit @slots)
}

pub fn Rail.remove_without_gap(edit self, id: Int) {
  @slots.retain(slot => slot.id != id)
  trim(edit @slots)
}

// No tile is lost, gained or changed.
pub fn Rail.reorder(edit self, move: sortable.Move<Int>) {
  claim every tile: Tile {
    @slots.count(slot => slot.tile == tile) == (old @slots).count(slot => slot.tile == tile)
  }

  move.apply(edit @slots, slot => slot.id)
  trim(edit @slots)
}

// The rail as it would be after the move, if there is one.
pub fn Rail.after(self, planned: sortable.Move<Int>?) -> Rail {
  claim if planned is none { result == self }
  claim every tile: Tile {
    result.slots.count(slot => slot.tile == tile) == @slots.count(slot => slot.tile == tile)
  }

  var moved = copy self
  if planned is some(move) { moved.reorder(move) }
  moved
}

pub fn Rail.clear(edit self) {
  claim @slots.is_empty()

  @slots = []
}

fn trim(edit slots: List<Slot>) {
  while slots.last() is some(last) and last.tile is none { _ = slots.pop() }
}
