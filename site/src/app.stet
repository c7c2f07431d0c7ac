import icons { Icon }
import widgets/dialog
import widgets/toasts
import widgets/tooltips
import ./composer { Composer }
import ./draft
import ./game
import ./guestbook { Guestbook }
import ./host { HostCard }
import ./listing { Listing }
import ./lobby { Lobby }
import ./notebook { Notebook }
import ./notes
import ./report { Dictionary, Report }
import ./rules { FeastRules, Rules, blurb }
import ./saving
import ./sharing
import ./stage { Stage }
import ./your_tables

// These cover every handler, even one that's added later. What's saved only changes by way of
// the methods of Guestbook and Listing, which have claims of their own.
claim never uses Storage.set except [saving.save_turn, saving.save_seat, saving.save_removal]

// Only the lobby moves the player to another table, and it does so by way of game.stet.
claim never uses Guestbook.sit_down except [saving.save_seat]
claim never uses saving.save_seat except [game.sit_down]
claim never uses saving.save_seat except [lobby.attend]

// A turn is only taken by way of game.stet.
claim never uses saving.save_turn except [game.note, game.speak, game.move_on]

// A row only leaves the list after a yes about that very table.
claim never uses Listing.remove except [saving.save_removal]

claim before saving.save_removal(asked_about) {
  dialog.confirm(title: your_tables.question(asked_about)) returned true
}

// What's recorded is what was on the rail, with any lifted tile in its new place, and it's meant
// for the round that's on show.
claim before saving.save_turn(meant_for, turn) {
  meant_for == game.progress.invitation
    and if turn is :speak(spoken) { spoken == draft.shown_sentence }
}

// A newcomer sees the waiter at work before choosing a meal.
task set_the_scene {
  if not game.has_begun { game.play_remarks() }
}

// A dialog keeps its keys to itself, but the guess picker doesn't.
fn take_back_a_tile() {
  if not lobby.is_open and not notes.is_picker_open() { draft.remove_last_shown() }
}

view Page() {
  <div class="page dark" on.keydown={if event.key == "Backspace" { take_back_a_tile() }}>
    <header>
      <h1>"Until the Interpreter Returns"</h1>
      if not lobby.is_open { <Toolbar/> }
    </header>
    <main>
      <div class="dining-room">
        <Stage/>
        if lobby.is_open { <Lobby/> } else if game.is_over { <Dictionary/> } else { <Composer/> }
      </div>
      <aside>
        if lobby.is_open {
          <div class="sheet light"><Rules/></div>
        } else {
          if game.is_over { <Report/> } else { <HostCard/> }
          <Notebook/>
        }
      </aside>
    </main>
    <div class="light"><dialog.ConfirmDialog/></div>
    <toasts.ToastList/>
    <tooltips.Tooltips/>
  </div>
}

view Toolbar() {
  var shows_help = false
  live meal = game.progress.invitation.meal

  <nav aria-label="Game">
    <button class="ghost" aria-label="How to play" on.click={@shows_help = true}>
      <Icon name={icons.book_open}/><span class="wide-only">"How to play"</span>
    </button>
    <button class="ghost" aria-label="Invite a friend" on.click={sharing.copy_invitation()}>
      <Icon name={icons.mail}/><span class="wide-only">"Invite a friend"</span>
    </button>
    <button class="ghost" aria-label="New language" on.click={lobby.open()}>
      <Icon name={icons.utensils}/><span class="wide-only">"New language"</span>
    </button>
  </nav>
  if @shows_help {
    <dialog.Dialog class="sheet light" aria-label="How to play" on.close={@shows_help = false}>
      <Rules takes_focus={true}/>
      <p class="tonight"><b>"Tonight’s {@meal.title.lower_ascii()}. "</b>{blurb(@meal)}</p>
      if @meal == :feast { <div class="tonight"><FeastRules/></div> }
      <button class="primary" on.click={@shows_help = false}>"Back to the table"</button>
    </dialog.Dialog>
  }
}
