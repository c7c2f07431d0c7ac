// The table, and the three things that can be done to it.
import json { Json }

pub type Vessel is Json = cup | bowl | jug
pub type Color is Json = red | blue | yellow
pub type Guest is Json = fox | bear | owl | hare

// This many dishes fit in front of one guest.
pub const room_per_guest = 3

pub data Dish { vessel: Vessel, color: Color, guest: Guest, is_full: Bool = false }

// A deed names each dish by its index in the table's list, which never changes.
pub type Deed =
  | bring(dish: Size, guest: Guest)
  | swap(first: Size, second: Size)
  | pour(from: Size, into: Size)

pub type Obstacle = already_there | no_room | same_guest | nothing_to_pour | already_full

pub fn are_alike(a: Dish, b: Dish) -> Bool { a.vessel == b.vessel and a.color == b.color }

pub type Table { pub readonly dishes: List<Dish> = [] }
  // A color and a vessel are always enough to single a dish out.
  claim every later in 0..@dishes.size {
    every earlier in 0..later { not are_alike(@dishes[earlier], @dishes[later]) }
  }
  claim every guest: Guest { @dishes.count(dish => dish.guest == guest) <= room_per_guest }

// Lays the dishes in order, and leaves out any that has a twin already, or that there's no room
// for.
pub fn Table.new(dishes: [Dish]) -> Table {
  var laid = Table {}
  for dish in dishes { laid.add(dish) }
  laid
}

fn Table.add(edit self, dish: Dish) {
  if @has_room(dish.guest) and not @dishes.any(other => are_alike(other, dish)) {
    @dishes.push(dish)
  }
}

fn Table.has_room(self, guest: Guest) -> Bool {
  @dishes.count(dish => dish.guest == guest) < room_per_guest
}

pub fn Table.has_dishes_for(self, deed: Deed) -> Bool {
  match deed {
    :bring(dish, _) => dish < @dishes.size
    :swap(a, b) | :pour(a, b) => a < @dishes.size and b < @dishes.size
  }
}

pub fn Table.obstacle(self, deed: Deed) -> Obstacle? {
  require @has_dishes_for(deed)

  // There's an obstacle just when the deed would change nothing, crowd a guest, or spill or make up
  // tea.
  claim (result is none) == match deed {
    :bring(dish, guest) => fate(deed, @dishes, dish) != @dishes[dish]
      and @dishes.count(other => other.guest == guest) < 3
    :swap(first, _) => fate(deed, @dishes, first) != @dishes[first]
    :pour(from, into) => @dishes[from].is_full and not @dishes[into].is_full
  }

  // The one that's named is really so.
  claim match (result, deed) {
    (none, _) => true
    (some(:already_there), :bring(dish, guest)) => @dishes[dish].guest == guest
    (some(:no_room), :bring(_, guest)) => @dishes.count(dish => dish.guest == guest) == 3
    (some(:same_guest), :swap(first, second)) => @dishes[first].guest == @dishes[second].guest
    (some(:nothing_to_pour), :pour(from, _)) => not @dishes[from].is_full
    (some(:already_full), :pour(_, into)) => @dishes[into].is_full
    else => false
  }

  match deed {
    :bring(dish, guest) if @dishes[dish].guest == guest => :already_there
    :bring(_, guest) if not @has_room(guest) => :no_room
    :swap(first, second) if @dishes[first].guest == @dishes[second].guest => :same_guest
    :pour(from, _) if not @dishes[from].is_full => :nothing_to_pour
    :pour(_, into) if @dishes[into].is_full => :already_full
    else => none
  }
}

pub fn Table.allows(self, deed: Deed) -> Bool { @has_dishes_for(deed) and @obstacle(deed) is none }

// What a deed makes of the dish at this index.
spec fn fate(deed: Deed, dishes: [Dish], at: Int) -> Dish {
  match deed {
    :bring(dish, guest) if at == dish => Dish { ..dishes[at], guest }
    :swap(first, second) if at == first => Dish { ..dishes[at], guest: dishes[second].guest }
    :swap(first, second) if at == second => Dish { ..dishes[at], guest: dishes[first].guest }
    :pour(from, into) if at == from or at == into => Dish { ..dishes[at], is_full: at == into }
    else => dishes[at]
  }
}

pub fn Table.after(self, deed: Deed) -> Table {
  require @allows(deed)

  claim every i, dish in result.dishes { dish == fate(deed, @dishes, i) }

  // Something always changes, but no dish is lost or replaced, and no tea is spilled.
  claim result.dishes != @dishes
  claim result.dishes.size == @dishes.size
  claim every i, dish in @dishes { are_alike(dish, result.dishes[i]) }
  claim result.dishes.count(dish => dish.is_full) == @dishes.count(dish => dish.is_full)

  var dishes = copy @dishes
  match deed {
    :bring(dish, guest) => dishes[dish].guest = guest
    :swap(first, second) => {
      dishes[first].guest = @dishes[second].guest
      dishes[second].guest = @dishes[first].guest
    }
    :pour(from, into) => {
      dishes[from].is_full = false
      dishes[into].is_full = true
    }
  }

  Table { dishes }
}
