// The picture, with a caption that says what's going on in it.
import ./choreography { script_for }
import ./finale { Confetti, Interpreter }
import ./game
import ./narration { guest_name, narrate }
import ./performance { Act }
import ./pose { at_rest }
import ./requests { request_count }
import ./scene { Scene }

pub view Stage() {
  live still = game.latest.map(exchange => script_for(exchange).last_pose()) else at_rest(game.laid)

  <figure id="stage">
    <Scene
      speaker={performance.act?.speaker}
      laid={performance.act?.exchange.before else game.laid}
      pose={performance.pose else @still}
    >
      if game.is_over and performance.act is none { <Interpreter/> }
      if game.is_over and game.score == request_count { <Confetti/> }
    </Scene>
    <figcaption class="light">
      <p role="status">
        if performance.act is some(act) {
          <Subtitle act={act}/>
        } else if game.latest is some(exchange) {
          {narrate(exchange)}
        } else if game.is_over {
          "A flutter at the window. The interpreter is feeling better."
        } else if game.progress.stage == :asked {
          "The table has been laid afresh. Everyone is looking at you."
        } else {
          "The waiter is listening."
        }
      </p>
      if performance.act is not none {
        <button class="ghost small" on.click={performance.stop()}>"Skip"</button>
      }
    </figcaption>
  </figure>
}

view Subtitle(act: Act) {
  live speaker = act.speaker.map(guest => "the {guest_name(guest)}") else "you"

  if act.is_replay { "Earlier, {@speaker} said " } else { "You say " }
  <q>{act.exchange.sentence.map(tile => game.syllable(tile)).join(" ")}</q>
}
