// The sentence that the player is putting together.
import extra/sortable
import ./grammar { Tile, longest_sentence }

// A tile that's taken from the middle leaves a gap for the next one, so that it's easy to change
// one word. A tile can be used twice, so each slot has an id to be dragged by.
pub data Slot { key id: Int, tile: Tile? }

pub var slots: List<Slot> = []
var next_id = 0

pub live sentence = @slots.filter_map(slot => slot.tile)
pub live is_full = @sentence.size >= longest_sentence

pub fn add(tile: Tile) {
  if @slots.find_where(slot => slot.tile is none) is some(gap) {
    @slots[gap].tile = tile
  } else if not @is_full {
    @slots.push(Slot { id: @next_id, tile })
    @next_id += 1
  }
}

pub fn replace_with(tiles: [Tile]) {
  clear()
  for tile in tiles { add(tile) }
}

// Takes the slot's tile out, or closes it up if it's already a gap.
pub fn remove(id: Int) {
  at = @slots.find_where(slot => slot.id == id) else return
  if @slots[at].tile is none { _ = @slots.remove(at) } else { @slots[at].tile = none }
  trim()
}

pub fn remove_last() {
  _ = @slots.pop()
  trim()
}

pub fn reorder(move: sortable.Move<Int>) {
  move.apply(edit @slots, slot => slot.id)
  trim()
}

pub fn clear() { @slots = [] }

// There's never a gap at the end.
fn trim() {
  while @slots.last() is some(last) and last.tile is none { _ = @slots.pop() }
}
