// The rack of tiles, and the rail where they're strung into a sentence.
import extra/sortable { Sortable }
import ./draft
import ./game

pub view Composer() {
  <section class="composer" aria-label="Your sentence">
    <div id="rail" class="rail">
      if draft.placed.is_empty() {
        <p class="prompt">"Pick tiles below to make a sentence."</p>
      } else {
        <Rail/>
      }
      <div class="actions">
        <button class="ghost" disabled={draft.placed.is_empty()} on.click={draft.clear()}>
          "Clear"
        </button>
        <button
          class="primary"
          disabled={draft.placed.is_empty() or not game.progress.may_speak()}
          on.click={game.speak()}
        >
          "Say it"
        </button>
      </div>
    </div>
    <ul class="rack" aria-label="Tiles">
      for tile in game.current.language.rack() key tile {
        <li>
          <button class="plain tile" disabled={draft.is_full} on.click={draft.add(tile)}>
            {game.syllable(tile)}
          </button>
        </li>
      }
    </ul>
  </section>
}

view Rail() {
  <Sortable
    class="sentence"
    items={draft.placed}
    id={placed => placed.id}
    name={placed => game.syllable(placed.tile)}
    label="Sentence"
    flow={:across}
    on.move={draft.reorder(value)}
  >
    view row(placed) {
      <button
        class="plain tile"
        aria-label="Remove {game.syllable(placed.tile)}"
        on.click={draft.remove(placed.id)}
      >
        {game.syllable(placed.tile)}
      </button>
    }
  </Sortable>
}
