// The table, and the three things that can be done to it.
import json { Json }

pub type Vessel is Json = cup | bowl | jug
pub type Color is Json = red | blue | yellow
pub type Guest is Json = fox | bear | owl | hare
pub type Fullness is Json = full | empty

// This many dishes fit in front of one guest.
pub const room_per_guest = 3

pub data Dish { vessel: Vessel, color: Color, guest: Guest, is_full: Bool = false }

pub fn Dish.fullness(self) -> Fullness {
  if @is_full { :full } else { :empty }
}

// A deed names each dish by its index in the table's list, which never changes.
pub type Deed =
  | bring(dish: Size, guest: Guest)
  | swap(first: Size, second: Size)
  | pour(from: Size, into: Size)

pub fn Deed.dishes(self) -> List<Size> {
  match self {
    :bring(dish, _) => [dish]
    :swap(a, b) | :pour(a, b) => [a, b]
  }
}

// `:trades_twins` is a deed that would only turn each of two twins into the other.
pub type Obstacle =
  | already_there
  | no_room
  | same_guest
  | trades_twins
  | nothing_to_pour
  | already_full

// Two dishes that are alike are twins.
pub fn are_alike(a: Dish, b: Dish) -> Bool { a.vessel == b.vessel and a.color == b.color }

pub type Table { pub readonly dishes: List<Dish> = [] }
  claim every guest: Guest { @dishes.count(dish => dish.guest == guest) <= room_per_guest }

// On such a table, a color and a vessel are always enough to single a dish out.
pub spec fn has_no_twins(dishes: [Dish]) -> Bool {
  every later in 0..dishes.size {
    every earlier in 0..later { not are_alike(dishes[earlier], dishes[later]) }
  }
}

// Lays the dishes in order, and leaves out any that there's no room for, or that would be an
// unwanted twin.
pub fn Table.new(dishes: [Dish], allows_twins: Bool = false) -> Table {
  claim allows_twins or has_no_twins(result.dishes)

  var laid = Table {}
  for dish in dishes {
    if allows_twins or not laid.dishes.any(other => are_alike(other, dish)) { laid.add(dish) }
  }

  laid
}

fn Table.add(edit self, dish: Dish) {
  if @has_room(dish.guest) { @dishes.push(dish) }
}

// Only how a table looks counts, and not which twin is which.
pub fn Table.looks_like(self, other: Table) -> Bool {
  claim result == is_permutation(@dishes, other.dishes)

  @dishes.all(dish => @copies_of(dish) == other.copies_of(dish))
    and other.dishes.all(dish => @copies_of(dish) > 0)
}

pub fn Table.copies_of(self, dish: Dish) -> Int { @dishes.count(other => other == dish) }

// The dishes' indexes, in the order that they're drawn and listed in. That's the order they were
// laid in, except that twins go by how they look, so that nothing shows which is which.
pub fn Table.in_order(self) -> List<Size> {
  indexes: List<Size> = List.filled_by(@dishes.size, i => i)
  indexes.sorted_by(i => {
    dish = @dishes[i]
    first_alike = @dishes[..i].find_where(other => are_alike(other, dish)) else i
    (first_alike, Int(dish.guest), not dish.is_full)
  })
}

fn Table.has_room(self, guest: Guest) -> Bool {
  @dishes.count(dish => dish.guest == guest) < room_per_guest
}

pub fn Table.are_twins(self, a: Size, b: Size) -> Bool {
  a != b and are_alike(@dishes[a], @dishes[b])
}

pub fn Table.is_twin(self, dish: Dish) -> Bool {
  @dishes.count(other => are_alike(other, dish)) > 1
}

pub fn Table.has_dishes_for(self, deed: Deed) -> Bool {
  match deed {
    :bring(dish, _) => dish < @dishes.size
    :swap(a, b) | :pour(a, b) => a < @dishes.size and b < @dishes.size
  }
}

pub fn Table.obstacle(self, deed: Deed) -> Obstacle? {
  require @has_dishes_for(deed)

  // There's an obstacle just when the deed would change nothing, crowd a guest, or spill or make up
  // tea.
  claim (result is none) == match deed {
    :bring(dish, guest) => fate(deed, @dishes, dish) != @dishes[dish]
      and @dishes.count(other => other.guest == guest) < 3
    :swap(first, second) =>
      fate(deed, @dishes, first) != @dishes[first] and fate(deed, @dishes, first) != @dishes[second]
    :pour(from, into) => @dishes[from].is_full
      and not @dishes[into].is_full
      and fate(deed, @dishes, from) != @dishes[into]
  }

  // The one that's named is really so.
  claim match (result, deed) {
    (none, _) => true
    (some(:already_there), :bring(dish, guest)) => @dishes[dish].guest == guest
    (some(:no_room), :bring(_, guest)) => @dishes.count(dish => dish.guest == guest) == 3
    (some(:same_guest), :swap(first, second)) => @dishes[first].guest == @dishes[second].guest
    (some(:trades_twins), :swap(a, b) | :pour(a, b)) =>
      fate(deed, @dishes, a) == @dishes[b] and fate(deed, @dishes, b) == @dishes[a]
    (some(:nothing_to_pour), :pour(from, _)) => not @dishes[from].is_full
    (some(:already_full), :pour(_, into)) => @dishes[into].is_full
    else => false
  }

  match deed {
    :bring(dish, guest) if @dishes[dish].guest == guest => :already_there
    :bring(_, guest) if not @has_room(guest) => :no_room
    :swap(first, second) if @dishes[first].guest == @dishes[second].guest => :same_guest
    :swap(first, second)
      if @are_twins(first, second) and @dishes[first].is_full == @dishes[second].is_full =>
        :trades_twins
    :pour(from, _) if not @dishes[from].is_full => :nothing_to_pour
    :pour(_, into) if @dishes[into].is_full => :already_full
    :pour(from, into) if @are_twins(from, into) and @dishes[from].guest == @dishes[into].guest =>
      :trades_twins
    else => none
  }
}

pub fn Table.allows(self, deed: Deed) -> Bool { @has_dishes_for(deed) and @obstacle(deed) is none }

// What a deed makes of the dish at this index.
spec fn fate(deed: Deed, dishes: [Dish], at: Int) -> Dish {
  match deed {
    :bring(dish, guest) if at == dish => Dish { ..dishes[at], guest }
    :swap(first, second) if at == first => Dish { ..dishes[at], guest: dishes[second].guest }
    :swap(first, second) if at == second => Dish { ..dishes[at], guest: dishes[first].guest }
    :pour(from, into) if at == from or at == into => Dish { ..dishes[at], is_full: at == into }
    else => dishes[at]
  }
}

pub fn Table.after(self, deed: Deed) -> Table {
  require @allows(deed)

  claim every i, dish in result.dishes { dish == fate(deed, @dishes, i) }

  // Something always changes that can be seen, but no dish is lost or replaced, and no tea is
  // spilled.
  claim not result.looks_like(self)
  claim result.dishes.size == @dishes.size
  claim every i, dish in @dishes { are_alike(dish, result.dishes[i]) }
  claim result.dishes.count(dish => dish.is_full) == @dishes.count(dish => dish.is_full)

  var dishes = copy @dishes
  match deed {
    :bring(dish, guest) => dishes[dish].guest = guest
    :swap(first, second) => {
      dishes[first].guest = @dishes[second].guest
      dishes[second].guest = @dishes[first].guest
    }
    :pour(from, into) => {
      dishes[from].is_full = false
      dishes[into].is_full = true
    }
  }

  Table { dishes }
}

// Two tables that look the same are the same to the host, who only asks if one looks like another.
pub proof fn are_judged_alike(a: Table, b: Table, wanted: Table) {
  require a.looks_like(b)
  claim a.looks_like(wanted) == b.looks_like(wanted)
    and wanted.looks_like(a) == wanted.looks_like(b)
}

// Whether the same is done at two tables, to dishes that look the same.
pub spec fn is_same_deed(a: Deed, at_a: [Dish], b: Deed, at_b: [Dish]) -> Bool {
  match (a, b) {
    (:bring(i, guest), :bring(j, also)) => at_a[i] == at_b[j] and guest == also
    (:swap(i, k), :swap(j, l)) | (:pour(i, k), :pour(j, l)) =>
      at_a[i] == at_b[j] and at_a[k] == at_b[l]
    else => false
  }
}

pub proof fn meets_same_obstacle(a: Table, x: Deed, b: Table, y: Deed) {
  require a.looks_like(b) and a.has_dishes_for(x) and b.has_dishes_for(y)
  require is_same_deed(x, a.dishes, y, b.dishes)
  claim a.obstacle(x) == b.obstacle(y)
}

proof fn changes_copies(laid: Table, deed: Deed, dish: Dish) {
  require laid.allows(deed)

  claim laid.after(deed).dishes.count_of(dish)
    == laid.dishes.count_of(dish) + match deed {
      :bring(i, _) => gain(deed, laid.dishes, i, dish)
      :swap(i, k) | :pour(i, k) =>
        gain(deed, laid.dishes, i, dish) + gain(deed, laid.dishes, k, dish)
    }
}

// How many more copies of the dish there are, for what the deed does at this index.
spec fn gain(deed: Deed, dishes: [Dish], at: Int, dish: Dish) -> Int {
  Int(fate(deed, dishes, at) == dish) - Int(dishes[at] == dish)
}

pub proof fn still_look_alike(a: Table, x: Deed, b: Table, y: Deed) {
  require a.looks_like(b) and a.allows(x) and b.allows(y)
  require is_same_deed(x, a.dishes, y, b.dishes)
  claim a.after(x).looks_like(b.after(y))

  prove every dish: Dish {
    a.after(x).dishes.count_of(dish) == b.after(y).dishes.count_of(dish)
  } by {
    changes_copies(a, x, dish)
    changes_copies(b, y, dish)
  }
}
