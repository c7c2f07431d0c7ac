// The lobby's list of the evenings that are kept.
import icons { Icon }
import ./evening { Evening, Invitation }
import ./game
import ./narration { standing }
import ./round { Round }

const shown_at_first = 5

// Each row has to make its round, so hundreds at once would freeze the page.
const rows_per_frame = 10

pub view YourTables(on.choose: Invitation) {
  var room = shown_at_first
  live shown = min(@room, game.kept.size)

  action show_the_rest() {
    skip if running

    // The button goes, so the keyboard carries on from the first row that it adds.
    Window.focus("table-{@room}")
    while @room < game.kept.size {
      @room += rows_per_frame
      _ = await Window.next_frame()
    }
  }

  <section class="tables" aria-label="Your tables">
    <h2>"Your tables"</h2>
    <ul class="light">
      for i, evening in game.kept[..@shown] key evening.invitation {
        <li>
          <KeptTable id="table-{i}" evening={evening} on.click={on.choose(evening.invitation)}/>
        </li>
      }
    </ul>
    if @shown < game.kept.size and not show_the_rest.running {
      <button class="ghost" on.click={show_the_rest()}>
        "Show {game.kept.size - @shown} more"
      </button>
    }
  </section>
}

view KeptTable(evening: Evening, ...button) {
  live invitation = evening.invitation
  live round = Round(@invitation.meal, @invitation.seed)

  <button class="plain" ...>
    <span class="name">
      <b>{@round.language.name}</b> " " <i>{@invitation.meal.title.lower_ascii()}</i>
    </span>
    " "
    <span class="standing">{standing(evening, @round)}</span>
    <Icon name={icons.chevron_right}/>
  </button>
}
