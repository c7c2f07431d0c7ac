// What the interpreter brings on returning: a report that scores the evening, and a dictionary.
import ./game
import ./grammar { Tile }
import ./host { card_heading_id }
import ./language { all_tiles }
import ./lobby
import ./narration { describe_wish, gloss, standing }
import ./notebook { Mark }
import ./notes { Glossed, Pictogram }
import ./primer { primer }
import ./requests { Request, request_count }
import ./sharing

table judgment(score: Int) -> Str {
  0    => "“I hear you’ve invented a language of your own. Allow me to explain ours.”"
  1    => "“The host thinks you’re a poet. I thought it best not to argue.”"
  2    => "“Only one slip? I’ve told them it was your accent.”"
  else => "“Nobody even noticed that I was gone. I may go back to bed.”"
}

pub view Report() {
  <section class="report light" aria-label="Your score">
    <h2 id={card_heading_id} tabindex="-1">
      "The interpreter returns" <small>{standing(game.progress, game.current)}</small>
    </h2>
    <p class="judgment">{judgment(game.score)}</p>
    <ol>
      for i, answer in game.answers key i {
        <Review request={game.current.requests[i]} is_right={answer.is_right}/>
      }
    </ol>
    <div class="row">
      <button class="primary" on.click={lobby.open()}>"Try another language"</button>
      <button on.click={sharing.copy_invitation()}>"Challenge a friend"</button>
    </div>
  </section>
}

view Review(request: Request, is_right: Bool) {
  <li>
    <Mark is_right={is_right}/>
    <div>
      <p>
        "You were asked for {describe_wish(request.laid, request.wanted)}."
        if not is_right { " You could have said:" }
      </p>
      if not is_right {
        <div class="solution">
          for i, tile in request.solution key i { <Glossed tile={tile} meaning={tile}/> }
        </div>
      }
    </div>
  </li>
}

pub view Dictionary() {
  live tiles = all_tiles.filter(tile => game.current.language.grammar.has_tile(tile))
  live guessed = @tiles.count(tile => game.guess(tile) == tile.gist())

  <section class="dictionary light" aria-label="The language">
    <h2>
      "A little {game.current.language.name}"
      if game.progress.notes.size > 0 {
        <small>"Your notes had {@guessed} of {@tiles.size} right"</small>
      }
    </h2>
    <ul class="words" class.long={game.progress.invitation.meal == :feast}>
      for tile in @tiles key tile { <Definition tile={tile}/> }
    </ul>
    <ul class="primer">
      for rule in primer(game.current.language) { <li>{rule}</li> }
    </ul>
  </section>
}

view Definition(tile: Tile) {
  <li>
    <Pictogram meaning={tile}/>
    <Glossed tile={tile} meaning={tile}/>
    if game.guess(tile) is some(guess) {
      if guess == tile.gist() {
        <span class="noted right" role="img" aria-label="You were right">"✓"</span>
      } else {
        <span class="noted">"not {gloss(guess)}"</span>
      }
    }
  </li>
}
