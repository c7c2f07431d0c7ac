// The lobby's list of the evenings that are kept.
import icons { Icon }
import widgets/dialog
import widgets/toasts
import ./evening { Evening, Invitation }
import ./game
import ./meal { Meal }
import ./narration { standing }
import ./round { Round }
import ./saving

const shown_at_first = 5

// Each row has to make its round, so hundreds at once would freeze the page.
const rows_per_frame = 10

fn title(language: Str, meal: Meal) -> Text { "the {language} {meal.title.lower_ascii()}" }

pub fn question(evening: Evening) -> Text {
  Invitation { meal, seed } = evening.invitation
  "Remove {title(Round(meal, seed).language.name, meal)}?"
}

fn place_of(evening: Evening) -> Int? {
  saving.table_rows.find_where(row => row.invitation == evening.invitation)
}

pub view YourTables(on.choose: Invitation) {
  var room = shown_at_first
  live shown = min(@room, saving.table_rows.size)

  action show_the_rest() {
    skip if running

    // The button goes, so the keyboard carries on from the first row that it adds.
    Window.focus("table-{@room}")
    while @room < saving.table_rows.size {
      @room += rows_per_frame
      _ = await Window.next_frame()
    }
  }

  action ask_to_remove(evening: Evening) {
    skip if running

    place_when_asked = place_of(evening) else return
    is_sure = await dialog.confirm(
      question(evening),
      accept: "Remove",
      decline: "Keep it",
      is_destructive: true,
    )
    if not is_sure { return }

    // Another tab may have moved the row meanwhile, or removed it.
    place = place_of(evening) else place_when_asked
    if not saving.save_removal(evening) and place_of(evening) is not none {
      toasts.show("You’ve been back to that table in another tab, so it wasn’t removed.")
    }

    next = place_of(evening) else place
    Window.focus(if @shown == 0 { "back-to-my-table" } else { "table-{min(next, @shown - 1)}" })
  }

  <section class="tables" aria-label="Your tables">
    <h2>"Your tables"</h2>
    <ul class="light">
      for i, evening in saving.table_rows[..@shown] key evening.invitation {
        <KeptTable
          id="table-{i}"
          evening={evening}
          on.click={on.choose(evening.invitation)}
          on.remove={ask_to_remove(evening)}
        />
      }
    </ul>
    if @shown < saving.table_rows.size and not show_the_rest.running {
      <button class="ghost" on.click={show_the_rest()}>
        "Show {saving.table_rows.size - @shown} more"
      </button>
    }
  </section>
}

view KeptTable(evening: Evening, on.remove, ...button) {
  live invitation = evening.invitation
  live round = Round(@invitation.meal, @invitation.seed)

  <li>
    <button class="plain" ...>
      <span class="name">
        <b>{@round.language.name}</b> " " <i>{@invitation.meal.title.lower_ascii()}</i>
      </span>
      " "
      <span class="standing">{standing(evening, @round)}</span>
      <Icon name={icons.chevron_right}/>
    </button>
    if @invitation != game.progress.invitation {
      <button
        class="remove ghost small"
        aria-label="Remove {title(@round.language.name, @invitation.meal)}"
        on.click={on.remove()}
      >
        "Remove"
      </button>
    }
  </li>
}
