import extra/sortable/moves

type Word = Int where 0 <= it < 3
type Step = add(Word) | remove(place: u8) | remove_last | clear

// The two endings have the same gist, so a rail that confused them would be noticed.
const words: List<Tile> = [:vessel(:cup), :ending(:what, :first), :ending(:what, :second)]

test "the rail agrees with a plain row of tiles and gaps" (start: List<Word>, steps: List<Step>) {
  var rail = Rail(), row: List<Tile?> = start.map(word => some(words[word]))
  rail.replace_with(start.map(word => words[word]))
  row.truncate(9)
  for step in steps {
    match step {
      :add(word) => {
        rail.add(words[word])
        if row.find(none) is some(gap) { row[gap] = words[word] } else { row.push(words[word]) }
        row.truncate(9)
      }
      :remove(place) => if not row.is_empty() {
        at = Int(place) % row.size
        rail.remove(rail.slots[at].id)
        if row[at] is none { _ = row.remove(at) } else { row[at] = none }
      }
      :remove_last => {
        if rail.slots.last()?.id is some(id) { rail.remove_without_gap(id) }
        _ = row.pop()
      }
      :clear => {
        rail.clear()
        row.clear()
      }
    }

    row.truncate((row.find_last_where(tile => tile is not none) else -1) + 1)
    expect rail.slots.map(slot => slot.tile) == row
    expect rail.sentence() == row.filter_map(tile => tile)
    expect rail.is_full() == (row.size == 9 and not row.has(none))
    expect Set.of(rail.slots.map(slot => slot.id)).size == row.size
  }
}

type Position = Int where 0 <= it < 9

test "a lifted tile is shown where it's held, and taking back the last one shown moves no other" (
  start: List<Word>,
  gaps: List<Position>,
  from: Position,
  to: Position,
) {
  var rail = Rail()
  rail.replace_with(start.map(word => words[word]))
  for gap in gaps {
    if rail.slots.get(gap)?.id is some(id) { rail.remove(id) }
  }

  if rail.slots.is_empty() { return }
  (held, place) = (from % rail.slots.size, to % rail.slots.size)
  ids = rail.slots.map(slot => slot.id)
  lifted = moves.plan([ids], ids[held], moves.Place { list: 0, index: place })
  var row = rail.slots.map(slot => slot.tile)
  moved = row.remove(held)
  row.insert(place, moved)
  var sentence = row.filter_map(tile => tile)
  expect rail.after(lifted).sentence() == sentence
  rail.remove_without_gap(rail.after(lifted).slots.last()?.id else panic("it has a tile"))
  _ = sentence.pop()
  expect rail.after(lifted).sentence() == sentence
}
