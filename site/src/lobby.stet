// The first screen, where the player chooses a meal, a kept table or a friend's invitation.
import router
import ./evening { Invitation }
import ./game
import ./meal { Meal }
import ./round { seed_limit }
import ./rules { blurb }
import ./saving
import ./your_tables { YourTables }

var is_choosing = false

live code = router.query("invitation")
live invitation = Invitation.read(@code else "")

// An invitation to the evening that's already being played just carries on with it.
pub live is_open = @is_choosing
  or not game.has_begun
  or (@code is not none and @invitation != game.progress.invitation)

pub fn open() { @is_choosing = true }

fn leave() {
  @is_choosing = false
  router.replace("/")
  Window.scroll_into_view("stage")
}

fn attend(chosen: Invitation) {
  if not game.has_begun or chosen != game.progress.invitation { game.sit_down(chosen) }
  leave()
}

pub view Lobby() {
  <section class="lobby" aria-label="Choose a meal">
    if @invitation is some(offered) {
      <div class="invitation">
        <p>
          "A friend has saved you a seat at their {offered.meal.title.lower_ascii()}. You’ll face the same language, and the same requests."
        </p>
        <button class="primary" on.click={attend(offered)}>
          if saving.is_kept(offered) { "Return to this table" } else { "Accept the invitation" }
        </button>
      </div>
    } else if @code is not none {
      <p class="invitation" role="alert">
        "That invitation is too smudged to read, but there’s room at these tables."
      </p>
    }
    <div class="heading">
      <h2>"Choose a meal. A new language is invented for each."</h2>
      if game.has_begun {
        <button id="back-to-my-table" class="ghost" on.click={leave()}>"Back to my table"</button>
      }
    </div>
    <div class="meals">
      for meal in Meal.all { <MealCard meal={meal}/> }
    </div>
    if not saving.table_rows.is_empty() { <YourTables on.choose={attend(value)}/> }
  </section>
}

view MealCard(meal: Meal) {
  <div class="meal light">
    <h3>{meal.title} <small>"{meal.experiments} experiments"</small></h3>
    <p>{blurb(meal)}</p>
    <button
      class.primary={meal == :supper and @invitation is none}
      on.click={attend(Invitation { meal, seed: Random.below(seed_limit) })}
    >
      "Sit down to {if meal is :banquet | :feast { "the " } else { "" }}{meal.name}"
    </button>
  </div>
}
