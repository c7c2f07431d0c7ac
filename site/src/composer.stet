// The rack of tiles, and the rail where they're strung into a sentence.
import icons { Icon }
import extra/sortable { Sortable }
import ./draft
import ./game
import ./grammar { Tile }
import ./narration { gloss }
import ./notes { Glossed, GuessPicker, Pictogram, spotlight }

pub view Composer() {
  live prompt = match game.progress.stage {
    :experimenting if game.progress.may_speak() => "Pick tiles below to make a sentence."
    :experimenting => "That was your last experiment. Finish your notes, and face the host."
    :asked => "Choose your words. You have one sentence for this request."
    :judged | :over => "You’ve had your say on this request."
  }

  <section class="composer" aria-label="Your sentence">
    <div id="rail" class="rail">
      if draft.placed.is_empty() {
        <p class="prompt">{@prompt}</p>
      } else {
        <Rail/>
      }
      <div class="actions">
        <button class="ghost" disabled={draft.placed.is_empty()} on.click={draft.clear()}>
          "Clear"
        </button>
        <button
          class="primary"
          disabled={draft.placed.is_empty() or not game.progress.may_speak()}
          on.click={speak()}
        >
          "Say it"
        </button>
      </div>
    </div>
    <ul class="rack" aria-label="Tiles">
      for tile in game.current.language.rack() key tile {
        <RackTile tile={tile}/>
      }
    </ul>
  </section>
}

// On a phone, the picture may have scrolled away.
fn speak() {
  game.speak()
  Window.scroll_into_view("stage")
}

view RackTile(tile: Tile) {
  live guess = game.guess(tile)

  <li on.pointerenter={spotlight(tile)} on.pointerleave={spotlight(none)}>
    <button
      class="plain tile"
      disabled={draft.is_full or not game.progress.may_speak()}
      on.click={draft.add(tile)}
    >
      {game.syllable(tile)}
    </button>
    <GuessPicker
      tile={tile}
      class="plain guess"
      class.noted={@guess is not none}
      aria-label="Note on {game.syllable(tile)}"
    >
      if @guess is some(meaning) {
        <Pictogram meaning={meaning}/>
        {gloss(meaning)}
      } else {
        <Icon name={icons.pencil}/>
        "guess"
      }
    </GuessPicker>
  </li>
}

view Rail() {
  <Sortable
    class="sentence"
    items={draft.placed}
    id={placed => placed.id}
    name={placed => game.syllable(placed.tile)}
    label="Sentence"
    flow={:across}
    on.move={draft.reorder(value)}
  >
    view row(placed) {
      <button
        class="plain strung"
        aria-label="Remove {game.syllable(placed.tile)}"
        on.click={draft.remove(placed.id)}
      >
        <Glossed tile={placed.tile} meaning={game.guess(placed.tile)}/>
      </button>
    }
  </Sortable>
}
