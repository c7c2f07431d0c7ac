// The four levels of difficulty.
import json { Json }

// A kind of remark that the player overhears. `:bring_again` sends the last dish on to another
// guest, so it differs from the remark before it by one tile.
pub type Cue = bring | bring_again | swap | pour | vague | swap_by_owner | pour_by_fullness

pub table Meal | title: Str      | experiments: Size {
  supper       | "Supper"        | 6
  dinner       | "Dinner"        | 8
  banquet      | "State banquet" | 10
  feast        | "Royal feast"   | 12
}

pub Meal is Json

pub table cues(meal: Meal) -> List<Cue> {
  :supper  => [:bring, :bring_again, :vague, :swap, :pour]
  :dinner  => [:bring, :vague, :pour]
  :banquet => [:bring, :vague, :swap, :pour]
  :feast   => [:bring, :vague, :swap_by_owner, :pour_by_fullness]
}
