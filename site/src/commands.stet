// What a sentence can mean, in any language.
import json { Json }
import ./dishes { Color, Dish, Guest, Vessel }

pub type Verb is Json = bring | swap | pour

// "The cup", or "the red cup".
pub data Description { vessel: Vessel, color: Color? = none }

pub type Command =
  | bring(what: Description, goal: Guest)
  | swap(what: Description, goal: Description)
  | pour(what: Description, goal: Description)

pub fn Description.fits(self, dish: Dish) -> Bool {
  claim result
    == (self == Description { vessel: dish.vessel }
      or self == Description { vessel: dish.vessel, color: dish.color })

  dish.vessel == @vessel and (@color is none or @color == dish.color)
}

pub fn Command.verb(self) -> Verb {
  match self {
    :bring(_, _) => :bring
    :swap(_, _) => :swap
    :pour(_, _) => :pour
  }
}

pub fn Command.what(self) -> Description {
  match self {
    :bring(what, _) | :swap(what, _) | :pour(what, _) => what
  }
}

pub fn Command.descriptions(self) -> List<Description> {
  // The waiter's claims lean on this, so it mustn't miss one.
  claim every named: Description {
    result.has(named)
      == (self is :bring(what, _) | :swap(what, _) | :pour(what, _) and what == named
        or self is :swap(_, goal) | :pour(_, goal) and goal == named)
  }

  match self {
    :bring(what, _) => [what]
    :swap(what, goal) | :pour(what, goal) => [what, goal]
  }
}

fn all_descriptions() -> List<Description> {
  claim every description: Description { result.has(description) }

  colors: List<Color?> = [none, some(:red), some(:blue), some(:yellow)]
  Vessel.all.flat_map(vessel => colors.map(color => Description { vessel, color }))
}

fn commands_about(what: Description) -> List<Command> {
  claim every guest: Guest { result.has(:bring(what, guest)) }
  claim every goal: Description {
    result.has(:swap(what, goal)) and result.has(:pour(what, goal))
  }

  Guest.all.map(guest => Command.bring(what, guest))
    + all_descriptions().map(goal => Command.swap(what, goal))
    + all_descriptions().map(goal => Command.pour(what, goal))
}

pub fn all_commands() -> List<Command> {
  claim every command: Command { result.has(command) }

  prove every command: Command { commands_about(command.what()).has(command) }
  all_descriptions().flat_map(what => commands_about(what))
}
