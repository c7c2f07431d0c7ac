import ./pose { at_rest }
import ./round { Round }
import ./scene { Scene }

view Page() {
  live laid = Round(:supper, 1).laid

  <main class="light"><Scene laid={@laid} pose={at_rest(@laid)}/></main>
}
