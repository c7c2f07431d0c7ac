// The player's guesses at what the tiles mean. A guess shows wherever its tile does.
import icons { Icon }
import runs
import widgets/floating
import widgets/menus
import ./crockery { Crockery, Gauge, Swatch }
import ./game
import ./grammar { Tile }
import ./guests { Portrait }
import ./language { all_tiles }
import ./narration { gloss }

// Resting the pointer or the focus on a tile lights it up in every sentence.
var spotlit: Tile? = none

// Each place where a tile is drawn has one of these, and nothing else can light a tile.
pub helper spotlight(tile: Tile) {
  var is_on = false

  pub fn turn_on() {
    @is_on = true
    @spotlit = tile
  }

  pub fn turn_off() {
    @is_on = false
    @spotlit = none
  }

  // A tile that vanishes never hears the pointer or the focus leave. If its light outlasted the
  // round, it would pick out the next language's word for the same thing.
  task go_out_with_the_tile {
    restart on game.progress.invitation

    _exit = runs.on_exit(() => if @is_on { turn_off() })
    await until false
  }
}

pub table kind_of(meaning: Tile?) -> Literal {
  some(:verb(_))      => "verb"
  some(:vessel(_))    => "vessel"
  some(:color(_))     => "color"
  some(:guest(_))     => "guest"
  some(:ending(_, _)) => "ending"
  some(:possessive)   => "ending"
  some(:fullness(_))  => "fullness"
  none                => "unknown"
}

// A tile's syllable, over its meaning if it's given one.
pub view Glossed(tile: Tile, meaning: Tile?) {
  live light = spotlight(tile)

  <span
    class="glossed kind-{kind_of(meaning)}"
    class.spotlit={@spotlit == tile}
    on.pointerenter={@light.turn_on()}
    on.pointerleave={@light.turn_off()}
  >
    <span class="syllable">{game.syllable(tile)}</span>
    if meaning is some(known) { <span class="gloss">{gloss(known)}</span> }
  </span>
}

// It opens to the left, so as to leave the notebook readable.
pub view GuessPicker(tile: Tile, is_in_notebook: Bool = false, children: view(), ...menus.Select) {
  // A picker that stayed open in another round would give away its word for the same meaning.
  <menus.Select
    key={game.progress.invitation}
    popup_class={if is_in_notebook { "guesses light beside-notebook" } else { "guesses light" }}
    placement={floating.Placement { align: :end }}
    popup_label="What {game.syllable(tile)} means"
    ...
  >
    view label() { children() }
    <Choices tile={tile}/>
  </menus.Select>
}

pub fn is_picker_open() -> Bool { not Window.find(".guesses .choices", "").is_empty() }

// Whether the notes on the other tiles leave no room for this meaning. A banquet has each ending
// twice.
fn is_used_up(meaning: Tile, tile: Tile) -> Bool {
  room = game.current.language.rack().count(other => other.gist() == meaning)
  game.progress.notes.count((other, noted) => other != tile and noted == meaning) >= room
}

view Choices(tile: Tile) {
  live guess = game.guess(tile)
  live meanings = all_tiles.filter(
    meaning => meaning == meaning.gist() and game.current.language.grammar.has_tile(meaning)
  )

  <div class="choices">
    <p class="question" aria-hidden="true">"I think " <b>{game.syllable(tile)}</b> " means…"</p>
    for meaning in @meanings key meaning {
      <menus.Option
        class="choice kind-{kind_of(meaning)}"
        class.taken={is_used_up(meaning, tile)}
        selected={@guess == meaning}
        on.click={game.note(tile, meaning)}
      >
        <Pictogram meaning={meaning}/>
        {gloss(meaning)}
      </menus.Option>
    }
    <menus.Option
      class="choice kind-unknown"
      selected={@guess is none}
      on.click={game.note(tile, none)}
    >
      <Icon name={icons.eraser}/>
      "no idea"
    </menus.Option>
  </div>
}

pub view Pictogram(meaning: Tile) {
  <span class="pictogram" aria-hidden="true">
    match meaning {
      :verb(:bring) => <Icon name={icons.hand_platter}/>
      :verb(:swap) => <Icon name={icons.arrow_left_right}/>
      :verb(:pour) => <Icon name={icons.droplet}/>
      :ending(:what, _) => <Icon name={icons.arrow_right_from_line}/>
      :ending(:goal, _) => <Icon name={icons.arrow_right_to_line}/>
      :guest(guest) => <Portrait guest={guest}/>
      :vessel(vessel) => <svg
        viewBox={if vessel == :jug { "-44 -82 84 84" } else { "-37 -60 74 74" }}
      >
        <Crockery vessel={vessel}/>
      </svg>
      :color(color) => <Swatch color={color}/>
      :fullness(fullness) => <Gauge fullness={fullness}/>
      :possessive => <Icon name={icons.tag}/>
    }
  </span>
}
