// What a sentence can mean, in any language.
import json { Json }
import ./dishes { Color, Dish, Fullness, Guest, Vessel }

pub type Verb is Json = bring | swap | pour

// A dish's owner is whoever it's in front of.
pub type Qualifier = color(Color) | fullness(Fullness) | owner(Guest)

// "The cup", "the red cup", "the full cup" or "the Fox's cup".
pub data Description { vessel: Vessel, qualifier: Qualifier? = none }

pub type Command =
  | bring(what: Description, goal: Guest)
  | swap(what: Description, goal: Description)
  | pour(what: Description, goal: Description)

pub fn Description.fits(self, dish: Dish) -> Bool {
  claim result
    == (self == Description { vessel: dish.vessel }
      or self == Description { vessel: dish.vessel, qualifier: :color(dish.color) }
      or self == Description { vessel: dish.vessel, qualifier: :owner(dish.guest) }
      or (self == Description { vessel: dish.vessel, qualifier: :fullness(:full) } and dish.is_full)
      or (self == Description { vessel: dish.vessel, qualifier: :fullness(:empty) }
        and not dish.is_full))

  dish.vessel == @vessel and match @qualifier {
    none => true
    some(:color(color)) => dish.color == color
    some(:fullness(fullness)) => dish.fullness() == fullness
    some(:owner(guest)) => dish.guest == guest
  }
}

pub fn Command.verb(self) -> Verb {
  match self {
    :bring(_, _) => :bring
    :swap(_, _) => :swap
    :pour(_, _) => :pour
  }
}

pub fn Command.what(self) -> Description {
  match self {
    :bring(what, _) | :swap(what, _) | :pour(what, _) => what
  }
}

pub fn Command.descriptions(self) -> List<Description> {
  // The waiter's claims lean on this, so it mustn't miss one.
  claim every named: Description {
    result.has(named)
      == (self is :bring(what, _) | :swap(what, _) | :pour(what, _) and what == named
        or self is :swap(_, goal) | :pour(_, goal) and goal == named)
  }

  match self {
    :bring(what, _) => [what]
    :swap(what, goal) | :pour(what, goal) => [what, goal]
  }
}

pub fn all_descriptions() -> List<Description> {
  claim every description: Description { result.has(description) }

  qualifiers: List<Qualifier?> = [
    none,
    some(:color(:red)), some(:color(:blue)), some(:color(:yellow)),
    some(:fullness(:full)), some(:fullness(:empty)),
    some(:owner(:fox)), some(:owner(:bear)), some(:owner(:owl)), some(:owner(:hare)),
  ]
  Vessel.all.flat_map(vessel => qualifiers.map(qualifier => Description { vessel, qualifier }))
}

fn commands_about(what: Description, goals: [Description]) -> List<Command> {
  claim every command: Command {
    result.has(command)
      == (command.what() == what and match command {
        :bring(_, _) => true
        :swap(_, goal) | :pour(_, goal) => goals.has(goal)
      })
  }

  Guest.all.map(guest => Command.bring(what, guest))
    + goals.map(goal => Command.swap(what, goal))
    + goals.map(goal => Command.pour(what, goal))
}

// Every command that uses only these descriptions.
pub fn commands_from(descriptions: [Description]) -> List<Command> {
  claim every command: Command {
    result.has(command) == command.descriptions().all(named => descriptions.has(named))
  }

  descriptions.flat_map(what => commands_about(what, descriptions))
}
