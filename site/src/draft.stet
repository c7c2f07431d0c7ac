// The sentence that the player is putting together.
import extra/sortable
import ./grammar { Tile }
import ./rail { Rail }

var strung = Rail()

// Where a tile that's been lifted is shown, until it's put down or sent back.
var lifted: sortable.Move<Int>? = none

pub live slots = @strung.slots
pub live sentence = @strung.shown(@lifted).sentence()
pub live is_full = @strung.is_full()

pub fn add(tile: Tile) { @strung.add(tile) }

pub fn replace_with(tiles: [Tile]) { @strung.replace_with(tiles) }

pub fn remove(id: Int) { @strung.remove(id) }

pub fn remove_last() { @strung.remove_last(@lifted) }

pub fn reorder(move: sortable.Move<Int>) { @strung.reorder(move) }

pub fn lift(move: sortable.Move<Int>?) { @lifted = move }

pub fn put_down() { @strung = @strung.shown(@lifted) }

pub fn clear() { @strung.clear() }
