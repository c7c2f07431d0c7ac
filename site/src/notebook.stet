// The record of all that's been said, which the player reasons from.
import browser
import icons { Icon }
import ./draft
import ./game
import ./grammar { Tile }
import ./guests { Portrait }
import ./narration { guest_name, narrate }
import ./notes { Glossed, GuessPicker }
import ./performance { Act }
import ./rail { Rail }
import ./waiter { Exchange }

// How far down the page the player was, when they last turned from the rail to the notebook.
var left_at = 0

// In one column, the notebook is a screen below the rail.
pub fn turn_to_notebook() {
  @left_at = window.scroll_y.round().to_int() else 0
  Window.focus("to-rail")
  Window.scroll_to("binder")
}

fn turn_to_rail() {
  Window.focus("to-notebook")
  Window.scroll("html", 0, @left_at)
  Window.scroll_into_view("rail")
}

// The bookmarks stay in sight while the pages scroll.
pub view Notebook() {
  <div id="binder" class="binder light">
    <nav class="bookmarks" aria-label="Bookmarks">
      <button class="ghost small" on.click={Window.scroll_into_view("overheard")}>
        <Icon name={icons.arrow_up_to_line}/>"Remarks"
      </button>
      <button class="ghost small" on.click={Window.scroll_into_view("last-line")}>
        <Icon name={icons.arrow_down_to_line}/>"Latest"
      </button>
      if not game.is_over {
        <button id="to-rail" class="ghost small to-rail" on.click={turn_to_rail()}>
          <Icon name={icons.undo_2}/>"Back to the rail"
        </button>
      }
    </nav>
    <Pages/>
  </div>
}

view Pages() {
  // The newest sentence is written up once the waiter has finished with it.
  live written =
    game.experiments.size + game.answers.size - (if performance.is_in_suspense { 1 } else { 0 })
  live answers_written = @written - game.experiments.size

  <section id="notebook" class="notebook" aria-label="Notebook" tabindex="0" follow={@written}>
    <h2 id="overheard">"Overheard in {game.current.language.name}"</h2>
    if not game.is_over {
      <p class="hint">"Click a tile to note what you think it means."</p>
    }
    <ol class="remarks">
      for i, remark in game.current.remarks key i {
        <Entry
          act={Act { exchange: remark.exchange, speaker: remark.speaker }}
          name="remark {i + 1}"
        >
          <Portrait guest={remark.speaker} label="The {guest_name(remark.speaker)} said"/>
        </Entry>
      }
    </ol>
    if game.progress.stage == :experimenting or not game.experiments.is_empty() {
      <h2>"Your experiments"</h2>
    }
    if game.progress.stage == :experimenting and @written <= 0 {
      <p class="hint">
        "None yet. Borrow an overheard sentence, change one tile, and see what he does."
      </p>
    }
    <ol class="experiments">
      for i, exchange in game.experiments if i < @written key i {
        <Entry act={Act { exchange }} name="experiment {i + 1}">
          <span class="count">{i + 1}</span>
        </Entry>
      }
    </ol>
    if @answers_written > 0 { <h2>"Your answers"</h2> }
    <ol class="answers">
      for i, answer in game.answers if i < @answers_written key i {
        <Entry act={Act { exchange: answer.exchange }} name="answer {i + 1}">
          <Mark is_right={answer.is_right}/>
        </Entry>
      }
    </ol>
    <div id="last-line"></div>
  </section>
}

pub view Mark(is_right: Bool) {
  <span
    class="mark"
    class.right={is_right}
    role="img"
    aria-label={if is_right { "Right" } else { "Wrong" }}
  >
    <Icon name={if is_right { icons.check } else { icons.x }}/>
  </span>
}

view Entry(act: Act, name: Str, children: view()) {
  <li class="entry" class.playing={performance.act == act}>
    <div class="speaker">children()</div>
    <Quotation exchange={act.exchange}/>
    <p class="outcome">{narrate(act.exchange)}</p>
    <div class="tools">
      <button
        class="ghost icon small"
        aria-label="Replay {name}"
        data-tip="Watch it again"
        on.click={replay(act)}
      >
        <Icon name={icons.play}/>
      </button>
      <BorrowButton exchange={act.exchange} name={name}/>
    </div>
  </li>
}

view BorrowButton(exchange: Exchange, name: Str) {
  // A sentence is borrowed just as it was said.
  claim before Rail.replace_with(_, borrowed) { borrowed == exchange.sentence }

  <button
    class="ghost icon small"
    aria-label="Borrow {name}"
    data-tip="Borrow this sentence"
    disabled={not game.progress.may_speak()}
    on.click={borrow(exchange)}
  >
    <Icon name={icons.corner_down_left}/>
  </button>
}

// On a phone, the notebook is a long way below the picture and the rail.
fn replay(act: Act) {
  performance.play([act])
  Window.scroll_into_view("stage")
}

fn borrow(exchange: Exchange) {
  draft.replace_with(exchange.sentence)
  Window.scroll_into_view("rail")
}

view Quotation(exchange: Exchange) {
  live followed = if exchange.response is :is_puzzled(count) {
    count
  } else {
    exchange.sentence.size
  }

  <div class="quotation">
    for i, tile in exchange.sentence key i {
      <span class="word" class.stumble={i == @followed} class.unheard={i > @followed}>
        <Word tile={tile}/>
      </span>
    }
  </div>
}

// In the end, the true meanings take the place of the player's guesses.
view Word(tile: Tile) {
  if game.is_over {
    <Glossed tile={tile} meaning={tile}/>
  } else {
    // The keyboard reaches the same picker under each tile in the rack.
    <GuessPicker tile={tile} is_in_notebook={true} class="plain picker" tabindex="-1">
      <Glossed tile={tile} meaning={game.guess(tile)}/>
    </GuessPicker>
  }
}
