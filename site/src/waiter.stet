// What the waiter does when he's spoken to.
import ./commands { Command, Description }
import ./dishes { Deed, Dish, Obstacle, Table, is_same_deed, meets_same_obstacle, still_look_alike }
import ./grammar { Grammar, Tile }

pub type Response =
  | does(Deed)
  | balks(Deed, Obstacle)
  | points(dishes: List<Size>)
  | finds_nothing(sought: List<Description>)
  | is_puzzled(followed: Int)

// A sentence, and all that came of it.
pub data Exchange { sentence: List<Tile>, before: Table, response: Response, after: Table }

// Whether the command uses a description that fits this dish and at least one more.
spec fn is_vague_about(command: Command, laid: Table, dish: Dish) -> Bool {
  any description in command.descriptions() {
    description.fits(dish) and laid.dishes.count(other => description.fits(other)) > 1
  }
}

// Whether the deed is the one that the command asks for, done to dishes that it describes.
spec fn obeys(deed: Deed, command: Command, dishes: [Dish]) -> Bool {
  match (deed, command) {
    (:bring(dish, guest), :bring(what, goal)) => what.fits(dishes[dish]) and guest == goal
    (:swap(a, b), :swap(what, goal)) | (:pour(a, b), :pour(what, goal)) =>
      what.fits(dishes[a]) and goal.fits(dishes[b])
    else => false
  }
}

pub fn hear(grammar: Grammar, laid: Table, sentence: [Tile]) -> Exchange {
  claim result.before == laid and result.sentence == sentence
  claim (result.after != laid) == (result.response is :does(_))
  claim result.after.looks_like(laid) == (result.after == laid)
  claim if result.response is :does(deed) { result.after == laid.after(deed) }
  claim match grammar.understand(sentence) {
    some(command) => result.response == respond(command, laid)
    none => result.response == :is_puzzled(grammar.follows(sentence))
  }

  response = match grammar.understand(sentence) {
    some(command) => respond(command, laid)
    none => Response.is_puzzled(grammar.follows(sentence))
  }

  after = if response is :does(deed) { laid.after(deed) } else { laid }
  Exchange { sentence, before: laid, response, after }
}

pub fn respond(command: Command, laid: Table) -> Response {
  claim (result is :points(_)) == (any dish in laid.dishes { is_vague_about(command, laid, dish) })
  claim if result is :points(pointed) {
    every i, dish in laid.dishes { pointed.has(i) == is_vague_about(command, laid, dish) }
  }

  claim if result is :points(pointed) {
    pointed.size >= 2
      and pointed.all_distinct(i => i)
      and every i in pointed { i < laid.dishes.size }
  }

  claim if result is :does(deed) { laid.allows(deed) and obeys(deed, command, laid.dishes) }

  // He only refuses for a reason.
  claim if result is :balks(deed, obstacle) {
    laid.obstacle(deed) == obstacle and obeys(deed, command, laid.dishes)
  }

  // He names each description that fits nothing, once, and what goes before where it goes.
  claim if result is :finds_nothing(sought) {
    not sought.is_empty()
      and sought.all_distinct(description => description)
      and (not sought.has(command.what()) or sought[0] == command.what())
      and every description: Description {
        sought.has(description)
          == (command.descriptions().has(description)
            and not laid.dishes.any(dish => description.fits(dish)))
      }
  }

  claim result is not :is_puzzled(_)

  candidates = in_doubt(command, laid)
  if not candidates.is_empty() { return :points(candidates) }
  deed = deed_for(command, laid) else return :finds_nothing(missing(command, laid))
  if laid.obstacle(deed) is some(obstacle) { :balks(deed, obstacle) } else { :does(deed) }
}

fn in_doubt(command: Command, laid: Table) -> List<Size> {
  vague = command.descriptions()
    .filter(description => laid.dishes.count(dish => description.fits(dish)) > 1)
  var found = List<Size>()
  for i, dish in laid.dishes {
    invariant found.all_distinct(at => at) and every at in found { at < i }

    if vague.any(description => description.fits(dish)) { found.push(i) }
  }

  found
}

fn missing(command: Command, laid: Table) -> List<Description> {
  var sought = List<Description>()
  if find(command.what(), laid) is none { sought.push(command.what()) }
  if command is :swap(what, goal) | :pour(what, goal)
      and goal != what
      and find(goal, laid) is none {
    sought.push(goal)
  }

  sought
}

fn deed_for(command: Command, laid: Table) -> Deed? {
  match command {
    :bring(what, guest) => :bring(try find(what, laid), guest)
    :swap(what, goal) => :swap(try find(what, laid), try find(goal, laid))
    :pour(what, goal) => :pour(try find(what, laid), try find(goal, laid))
  }
}

fn find(description: Description, laid: Table) -> Size? {
  laid.dishes.find_where(dish => description.fits(dish))
}

// Whether he's seen to do the same at two tables, whichever indexes their dishes have.
spec fn seem_the_same(a: Response, at_a: [Dish], b: Response, at_b: [Dish]) -> Bool {
  match (a, b) {
    (:does(x), :does(y)) => is_same_deed(x, at_a, y, at_b)
    (:balks(x, why), :balks(y, also)) => is_same_deed(x, at_a, y, at_b) and why == also
    (:points(xs), :points(ys)) => every i, dish in at_a {
      every j, other in at_b { dish != other or xs.has(i) == ys.has(j) }
    }
    else => a == b
  }
}

proof fn finds_the_same(description: Description, a: Table, b: Table) {
  require a.looks_like(b)

  spec count = a.dishes.count(dish => description.fits(dish))
  claim count == b.dishes.count(dish => description.fits(dish))
  claim (find(description, a) is none) == (find(description, b) is none)
  claim if count <= 1 and find(description, a) is some(i) and find(description, b) is some(j) {
    a.dishes[i] == b.dishes[j]
  }
}

proof fn misses_the_same(command: Command, a: Table, b: Table) {
  require every named in command.descriptions() {
    (find(named, a) is none) == (find(named, b) is none)
  }

  claim missing(command, a) == missing(command, b)
}

proof fn responds_by_looks(command: Command, a: Table, b: Table) {
  require a.looks_like(b)
  claim seem_the_same(respond(command, a), a.dishes, respond(command, b), b.dishes)

  match command {
    :bring(what, _) => finds_the_same(what, a, b)
    :swap(what, goal) | :pour(what, goal) => {
      finds_the_same(what, a, b)
      finds_the_same(goal, a, b)
    }
  }

  prove every dish: Dish {
    is_vague_about(command, a, dish) == is_vague_about(command, b, dish)
  }

  prove every dish: Dish { a.dishes.has(dish) == b.dishes.has(dish) }
  prove (respond(command, a) is :points(_)) == (respond(command, b) is :points(_))
  misses_the_same(command, a, b)
  if respond(command, a) is not :points(_)
      and deed_for(command, a) is some(x)
      and deed_for(command, b) is some(y) {
    meets_same_obstacle(a, x, b, y)
  }
}

// Two tables that look the same are the same to the waiter, and still look the same afterward.
pub proof fn goes_by_looks(grammar: Grammar, a: Table, b: Table, sentence: [Tile]) {
  require a.looks_like(b)

  spec at_a = hear(grammar, a, sentence)
  spec at_b = hear(grammar, b, sentence)
  claim seem_the_same(at_a.response, a.dishes, at_b.response, b.dishes)
  claim at_a.after.looks_like(at_b.after)

  if grammar.understand(sentence) is some(command) { responds_by_looks(command, a, b) }
  if at_a.response is :does(x) and at_b.response is :does(y) { still_look_alike(a, x, b, y) }
}
