import widgets/tooltips
import ./composer { Composer }
import ./draft
import ./game
import ./notebook { Notebook }
import ./stage { Stage }

view Page() {
  <div class="page dark" on.keydown={if event.key == "Backspace" { draft.remove_last() }}>
    <header>
      <h1>"Until the Interpreter Returns"</h1>
      <p class="allowance">
        "{game.progress.experiments_left().with_noun("experiment", "experiments")} left"
      </p>
    </header>
    <main>
      <div class="dining-room">
        <Stage/>
        <Composer/>
      </div>
      <aside><Notebook/></aside>
    </main>
    <tooltips.Tooltips/>
  </div>
}
