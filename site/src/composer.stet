// The rack of tiles, and the rail where they're strung into a sentence.
import icons { Icon }
import ./draft { SayButton, SortableSlots }
import ./game
import ./grammar { Tile }
import ./narration { gloss }
import ./notebook { turn_to_notebook }
import ./notes { Glossed, GuessPicker, Pictogram, spotlight }
import ./rail { Rail, Slot }

pub view Composer() {
  live prompt = match game.progress.stage {
    :experimenting if game.progress.may_speak() =>
      "Pick tiles below. Here you can drag them into order, or click one to take it back."
    :experimenting => "That was your last experiment. Finish your notes, and face the host."
    :asked => "Choose your words. You have one sentence for this request."
    :judged | :over => "You’ve had your say on this request."
  }

  <section class="composer" aria-label="Your sentence">
    <div id="rail" class="rail">
      if draft.shown_sentence.is_empty() {
        <p class="prompt">{@prompt}</p>
      } else {
        <SortableSlots class="sentence" name={slot => name_of(slot)}>
          view row(slot) { <SlotButton slot={slot}/> }
        </SortableSlots>
      }
      <button id="to-notebook" class="ghost to-notebook" on.click={turn_to_notebook()}>
        <Icon name={icons.notebook_text}/>"See the notebook"
      </button>
      <div class="actions">
        <button class="ghost" disabled={draft.shown_sentence.is_empty()} on.click={draft.clear()}>
          "Clear"
        </button>
        <SayButton
          class="primary"
          disabled={draft.shown_sentence.is_empty() or not game.progress.may_speak()}
          on.click={speak()}
        />
      </div>
    </div>
    <ul class="rack" class.long={game.progress.invitation.meal == :feast} aria-label="Tiles">
      // Were a tile kept from one round to the next, the focus would stay on the same meaning.
      for tile in game.current.language.rack() key (game.progress.invitation, tile) {
        <RackTile tile={tile}/>
      }
    </ul>
  </section>
}

// On a phone, the picture may have scrolled away.
fn speak() {
  game.speak()
  Window.scroll_into_view("stage")
}

view RackTile(tile: Tile) {
  live guess = game.guess(tile)
  live light = spotlight(tile)

  <li
    on.pointerenter={@light.turn_on()}
    on.pointerleave={@light.turn_off()}
    on.focusin={@light.turn_on()}
    on.focusout={@light.turn_off()}
  >
    <TileButton tile={tile}/>
    <GuessPicker
      tile={tile}
      class="plain guess"
      class.noted={@guess is not none}
      aria-label="Note on {game.syllable(tile)}"
    >
      if @guess is some(meaning) {
        <Pictogram meaning={meaning}/>
        {gloss(meaning)}
      } else {
        <Icon name={icons.pencil}/>
        "guess"
      }
    </GuessPicker>
  </li>
}

view TileButton(tile: Tile) {
  // The tile that reaches the rail is the one that was clicked.
  claim before Rail.add(_, added) { added == tile }

  <button
    class="plain tile"
    disabled={draft.is_full or not game.progress.may_speak()}
    on.click={draft.add(tile)}
  >
    {game.syllable(tile)}
  </button>
}

fn name_of(slot: Slot) -> Text { slot.tile.map(tile => game.syllable(tile)) else "the gap" }

view SlotButton(slot: Slot) {
  live label = slot.tile.map(tile => "Remove {game.syllable(tile)}") else "Close the gap"

  <button class="plain strung" aria-label={@label} on.click={draft.remove(slot.id)}>
    if slot.tile is some(tile) {
      <Glossed tile={tile} meaning={game.guess(tile)}/>
    } else {
      <span class="gap"></span>
    }
  </button>
}
