import widgets/dialog
import widgets/tooltips
import ./composer { Composer }
import ./draft
import ./host { HostCard }
import ./notebook { Notebook }
import ./stage { Stage }

view Page() {
  <div class="page dark" on.keydown={if event.key == "Backspace" { draft.remove_last() }}>
    <header>
      <h1>"Until the Interpreter Returns"</h1>
    </header>
    <main>
      <div class="dining-room">
        <Stage/>
        <Composer/>
      </div>
      <aside><HostCard/><Notebook/></aside>
    </main>
    <dialog.ConfirmDialog/>
    <tooltips.Tooltips/>
  </div>
}
