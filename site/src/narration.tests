import ./samples { feast_grammar, just, sample_table, the, twins_table }
import ./waiter { Response, hear }

test "a table is described guest by guest" {
  expect describe_table(sample_table())
    == "The Fox has a full red cup, an empty blue cup and an empty red bowl. "
      + "The Bear has an empty yellow cup. "
      + "The Owl has a full blue bowl and a full yellow jug. The Hare has nothing."
}

fn told(response: Response, laid: Table = sample_table()) -> Text {
  narrate(Exchange { sentence: [:verb(:swap), :color(:red)], before: laid, response, after: laid })
}

test "each response is told with the right dishes, in the right order" {
  expect told(:does(:bring(1, :hare))) == "He brings the blue cup to the Hare."
  expect told(:does(:swap(2, 5))) == "He swaps the red bowl with the yellow jug."
  expect told(:does(:pour(5, 2))) == "He pours the yellow jug into the red bowl."
  expect told(:balks(:pour(0, 0), :already_full))
    == "He would pour the red cup into itself, but that’s full already."
  expect told(:points([2, 4])) == "He points to the red bowl and the blue bowl, and moves nothing."
  expect told(:is_puzzled(0)) == "He’s lost from the very first tile."
  expect told(:is_puzzled(1)) == "He follows 1 tile, and then he’s lost."
  expect told(:is_puzzled(2)) == "He follows every tile, and waits for the rest."
}

test "each refusal is told with its own reason" {
  expect told(:balks(:bring(0, :fox), :already_there))
    == "He would bring the red cup to the Fox, but it’s there already."
  expect told(:balks(:bring(5, :fox), :no_room))
    == "He would bring the yellow jug to the Fox, but there’s no room."
  expect told(:balks(:swap(4, 4), :same_guest))
    == "He would swap the blue bowl with itself, but that would change nothing."
  expect told(:finds_nothing([just(:jug)])) == "He looks for the jug, and finds none."
  expect told(:finds_nothing([the(:red, :jug), the(:yellow, :bowl)]))
    == "He looks for the red jug and the yellow bowl, and finds neither."
}

test "a twin is named by where it stood, or by its tea if they stood together" {
  (apart, together) = (twins_table(), twins_table().after(:bring(2, :fox)))
  expect told(:does(:swap(2, 3)), laid: apart) == "He swaps the Bear’s red cup with the yellow cup."
  expect told(:balks(:pour(0, 2), :trades_twins), laid: together)
    == "He would pour the full red cup into the empty red cup, but that would change nothing."
  expect told(:points([0, 2, 3]), laid: together.after(:pour(0, 1)))
    == "He points to both red cups and the yellow cup, and moves nothing."
}

test "a request names a twin as it stands, and not as it's wanted" {
  (apart, together) = (twins_table(), twins_table().after(:bring(2, :fox)))
  expect describe_wish(apart, apart.after(:pour(0, 2)))
    == "the Fox’s red cup empty and the Bear’s red cup full"
  expect describe_wish(apart, together) == "the Bear’s red cup in front of the Fox"
  expect describe_wish(together, together.after(:pour(5, 2)))
    == "the empty red cup full and the blue jug empty"
}

test "no caption shows which twin is which" {
  set_time_limit(2m)
  laid = each(twins_table(), twins_table().after(:bring(2, :fox)), twins_table().after(:pour(5, 2)))
  var dishes = copy laid.dishes
  dishes.swap(0, 2)
  traded = Table(dishes, allows_twins: true)
  grammar = feast_grammar()
  for command in grammar.commands() {
    sentence = grammar.say(command, :what)
    expect narrate(hear(grammar, traded, sentence)) == narrate(hear(grammar, laid, sentence))
  }
}
