// What can be done at a table, and the commands that ask for it. There are two ways to name a dish:
//
// - `ask_by_color` gives one command, such as "bring the red cup". Where there are no twins, that's
//   proved to be obeyed, so a remark or a request that's made from it needs no trying out.
// - `ways_to_ask` gives every command that singles the dishes out by a color, an owner, full or
//   empty. Twins need that, and it's a search that may find nothing.
//
// Unless a twin is named, `ask_by_color` gives what that search would find first, only faster.
import ./commands { Command, Description, Qualifier, Verb }
import ./dishes { Deed, Dish, Guest, Table, has_no_twins }
import ./grammar { Grammar, Role }
import ./waiter { hear, respond }

pub fn possible_deeds(verb: Verb, laid: Table) -> List<Deed> {
  claim every deed in result { laid.allows(deed) }

  places = List.filled_by(laid.dishes.size, i => i)
  deeds = places.flat_map(a => match verb {
    :bring => Guest.all.map(guest => Deed.bring(a, guest))
    :swap => places.map(b => Deed.swap(a, b))
    :pour => places.map(b => Deed.pour(a, b))
  })

  deeds.filter(deed => laid.allows(deed))
}

pub fn ask_by_color(deed: Deed, laid: Table) -> Command {
  require laid.has_dishes_for(deed)

  match deed {
    :bring(dish, guest) => :bring(by_color(laid.dishes[dish]), guest)
    :swap(a, b) => :swap(by_color(laid.dishes[a]), by_color(laid.dishes[b]))
    :pour(a, b) => :pour(by_color(laid.dishes[a]), by_color(laid.dishes[b]))
  }
}

fn by_color(dish: Dish) -> Description {
  Description { vessel: dish.vessel, qualifier: :color(dish.color) }
}

proof fn singles_out(laid: Table, at: Size) {
  require at < laid.dishes.size and has_no_twins(laid.dishes)

  spec description = by_color(laid.dishes[at])
  claim laid.dishes.find_where(dish => description.fits(dish)) == at
  claim laid.dishes.count(dish => description.fits(dish)) == 1
}

proof fn is_obeyed(deed: Deed, laid: Table) {
  require laid.allows(deed) and has_no_twins(laid.dishes)
  claim respond(ask_by_color(deed, laid), laid) == :does(deed)

  match deed {
    :bring(dish, _) => singles_out(laid, dish)
    :swap(a, b) | :pour(a, b) => {
      singles_out(laid, a)
      singles_out(laid, b)
    }
  }
}

// Whatever can be done to a table without twins can be asked for in one sentence, in any grammar.
pub proof fn can_ask_for(deed: Deed, laid: Table, grammar: Grammar, leading: Role) {
  require laid.allows(deed) and has_no_twins(laid.dishes)
  claim hear(grammar, laid, grammar.say(ask_by_color(deed, laid), leading)).after
    == laid.after(deed)

  is_obeyed(deed, laid)
}

// There may be none, if the deed is done to a twin.
pub fn ways_to_ask(deed: Deed, laid: Table) -> List<Command> {
  names = deed.dishes().map(i => names_for(laid.dishes[i], laid))
  names[0].flat_map(what => match deed {
    :bring(_, guest) => [Command.bring(what, guest)]
    :swap(_, _) => names[1].map(goal => Command.swap(what, goal))
    :pour(_, _) => names[1].map(goal => Command.pour(what, goal))
  })
}

// The descriptions that single a dish out, with its color first if that will do.
fn names_for(dish: Dish, laid: Table) -> List<Description> {
  qualifiers: List<Qualifier> = [:color(dish.color), :owner(dish.guest), :fullness(dish.fullness())]
  qualifiers
    .map(qualifier => Description { vessel: dish.vessel, qualifier })
    .filter(named => laid.dishes.count(other => named.fits(other)) == 1)
}

// The two ways to tell twins apart.
pub type Means = owner | fullness

pub fn Means.is_in(self, description: Description) -> Bool {
  (self, description.qualifier) is (:owner, some(:owner(_))) | (:fullness, some(:fullness(_)))
}

pub fn Means.is_used_by(self, command: Command) -> Bool {
  command.descriptions().any(named => @is_in(named))
}
