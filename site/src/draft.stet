// The sentence that the player is putting together.
import extra/sortable
import ./grammar { Tile, longest_sentence }

// A tile can be used twice in a sentence, so each use has an id to be dragged by.
pub data Placed { key id: Int, tile: Tile }

pub var placed: List<Placed> = []
var next_id = 0

pub live sentence = @placed.map(each => each.tile)
pub live is_full = @placed.size >= longest_sentence

pub fn add(tile: Tile) {
  if @is_full { return }
  @placed.push(Placed { id: @next_id, tile })
  @next_id += 1
}

pub fn replace_with(tiles: [Tile]) {
  clear()
  for tile in tiles { add(tile) }
}

pub fn remove(id: Int) { @placed.retain(each => each.id != id) }
pub fn remove_last() { _ = @placed.pop() }
pub fn clear() { @placed = [] }
pub fn reorder(move: sortable.Move<Int>) { move.apply(edit @placed, each => each.id) }
