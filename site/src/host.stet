// The card that says what's expected of the player: experiments at first, and then the host's
// requests.
import widgets/dialog
import ./game
import ./guests { Portrait }
import ./narration { describe_wish, standing }
import ./performance
import ./requests { Request, request_count }
import ./scene { Sketch }

const praise: List<Text> = [
  "“Splendid. And such an accent!”",
  "“Exactly so. Where did you study?”",
  "“Like a native!”",
]

const regrets: List<Text> = [
  "“Ah. That isn’t what I asked for.”",
  "“A regional dialect, perhaps?”",
  "“How very… original.”",
]

// Moving on takes away the button that was pressed, so the keyboard goes to the heading of the card
// that comes next. That's a request's, or in the end the report's, so they both have this id.
pub const card_heading_id = "card-heading"

pub view HostCard() {
  <section class="host light" aria-label="The host">
    if game.progress.course() is some(course) {
      <RequestCard course={course} request={game.current.requests[course]}/>
    } else {
      <Allowance/>
    }
  </section>
}

fn move_on() {
  game.move_on()
  Window.focus(card_heading_id)
}

action face_the_host() {
  skip if running

  asked_about = copy game.progress
  left = asked_about.experiments_left()
  detail =
    "You’ll give up {left.with_noun("experiment", "experiments")}, but you’ll keep your notebook."
  is_sure = left == 0
    or await dialog.confirm(
      "Face the host now?",
      detail: detail,
      accept: "I’m ready",
      decline: "Not yet",
    )

  // Another tab may have moved on meanwhile, and the yes wasn't about whatever came next.
  if is_sure and game.progress == asked_about { move_on() }
}

view Allowance() {
  live left = game.progress.experiments_left()

  <div class="heading">
    <div>
      <h2>{standing(game.progress, game.current)}</h2>
      <div class="candles" aria-hidden="true">
        for i in 0..game.progress.invitation.meal.experiments {
          <span class="candle" class.lit={i < @left}></span>
        }
      </div>
    </div>
    <button class.primary={@left == 0} on.click={face_the_host()}>"Face the host"</button>
  </div>
  <p class="aside">
    "Next, the host will ask for three arrangements of the table, with one sentence allowed for each."
  </p>
}

view RequestCard(course: Int, request: Request) {
  live verdict = if performance.is_in_suspense { none } else { game.answers.get(course)?.is_right }

  <div class="heading">
    <Portrait guest={:bear} label="The host"/>
    <h2 id={card_heading_id} tabindex="-1">{standing(game.progress, game.current)}</h2>
    <span class="aside">"One sentence only"</span>
  </div>
  <Sketch laid={request.laid} wanted={request.wanted}/>
  <div class="heading" aria-live="polite">
    if @verdict is some(is_right) {
      <p class="verdict" class.right={is_right}>
        <b>
          if is_right { "Right. " } else { "Wrong. " }
        </b>
        {if is_right { praise[course] } else { regrets[course] }}
      </p>
      <MoveOnButton is_last={course + 1 == request_count}/>
    } else {
      <p class="wish">"“I should like {describe_wish(request.laid, request.wanted)}.”"</p>
    }
  </div>
}

view MoveOnButton(is_last: Bool) {
  // This appears seconds after the answer. By then the player may be using another control, and
  // `autofocus` would turn their next key into a press of this one.
  task offer_focus {
    await next_draw()
    is_busy = not Window.find(":focus:not(:disabled, .page, #{card_heading_id})", "id").is_empty()
    if not is_busy { Window.focus("move-on") }
  }

  <button id="move-on" class="primary" on.click={move_on()}>
    if is_last { "Finish the meal" } else { "Next request" }
  </button>
}
