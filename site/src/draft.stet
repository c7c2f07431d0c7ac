// The sentence that the player is putting together.
import extra/sortable
import ./grammar { Tile }
import ./rail { Rail }

var strung = Rail()

pub live slots = @strung.slots
pub live sentence = @strung.sentence()
pub live is_full = @strung.is_full()

pub fn add(tile: Tile) { @strung.add(tile) }

pub fn replace_with(tiles: [Tile]) { @strung.replace_with(tiles) }

pub fn remove(id: Int) { @strung.remove(id) }

pub fn remove_last() { @strung.remove_last() }

pub fn reorder(move: sortable.Move<Int>) { @strung.reorder(move) }

pub fn clear() { @strung.clear() }
