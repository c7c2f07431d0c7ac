// The sentence that the player is putting together, and why he hears just what the rail shows.
//
// A tile that's been lifted is drawn in a new place, but the sortable list only reports the move
// when it's put down. Until then the rail has two orders: `resting`, which Escape goes back to, and
// `shown`. Whatever the player does by sight goes by `shown`, and two tasks in `SortableSlots` keep
// that true to the screen. No proof covers the screen, so composer.tests reads it in Chromium.
import browser
import extra/sortable
import ./grammar { Tile }
import ./rail { Rail, Slot }

var resting = Rail()

// The move that the lifted tile would make, if it were put down now.
var lifted: sortable.Move<Int>? = none

live shown = @resting.after(@lifted)

// This is what's spoken, as app.stet claims.
pub live shown_sentence = @shown.sentence()

pub live is_full = @resting.is_full()

pub fn add(tile: Tile) { @resting.add(tile) }

pub fn replace_with(tiles: [Tile]) { @resting.replace_with(tiles) }

pub fn remove(id: Int) { @resting.remove(id) }

// If another tile is lifted, it stays so, and can still be sent back.
pub fn remove_last_shown() {
  last = @shown.slots.last()?.id else return
  @resting.remove_without_gap(last)
}

pub fn clear() { @resting.clear() }

const say_button_id = "say-it"

pub view SayButton(...button) {<button id={say_button_id} ...>"Say it"</button>}

// `name` is what a screen reader calls a slot, and `row` draws it.
pub view SortableSlots(name: fn(Slot) -> Text, row: view(Slot), ...ul) {
  live board = sortable.board(
    [@resting.slots],
    slot => slot.id,
    name,
    flow: :across,
    on.move: @resting.reorder(value),
  )

  // The list draws its rows as `planned` would leave them, and so `shown` has them that way too.
  task follow_lifted_tile {
    restart on @board.planned

    @lifted = @board.planned
  }

  // Any click outside the list sends a lifted tile back, before the button that was clicked hears
  // of it. This listens ahead of the list, so that "Say it" gets the order that was shown.
  task put_down_before_speaking {
    window.on_click(
      event => if event.target_element?.id == say_button_id { @resting = @shown },
      capture: true,
    )
  }

  <sortable.Column board={@board} index={0} label="Sentence" row={row} .../>
}
