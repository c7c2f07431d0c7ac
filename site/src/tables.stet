// The lobby's list of the evenings that are kept.
import icons { Icon }
import ./evening { Evening, Invitation }
import ./game
import ./narration { standing }
import ./round { Round }

const shown_at_first = 5

pub view YourTables(on.choose: Invitation) {
  var shows_all = false
  live hidden = if @shows_all { 0 } else { max(game.kept.size - shown_at_first, 0) }

  // The button goes, so the keyboard carries on from the first row that it added.
  fn show_all() {
    @shows_all = true
    Window.focus("table-{shown_at_first}")
  }

  <section class="tables" aria-label="Your tables">
    <h2>"Your tables"</h2>
    <ul class="light">
      for i, evening in game.kept[..game.kept.size - @hidden] key evening.invitation {
        <li>
          <KeptTable id="table-{i}" evening={evening} on.click={on.choose(evening.invitation)}/>
        </li>
      }
    </ul>
    if @hidden > 0 {
      <button class="ghost" on.click={show_all()}>"Show {@hidden} more"</button>
    }
  </section>
}

view KeptTable(evening: Evening, ...button) {
  live invitation = evening.invitation
  live round = Round(@invitation.meal, @invitation.seed)

  <button class="plain" ...>
    <span class="name">
      <b>{@round.language.name}</b> " " <i>{@invitation.meal.title.lower_ascii()}</i>
    </span>
    " "
    <span class="standing">{standing(evening, @round)}</span>
    <Icon name={icons.chevron_right}/>
  </button>
}
