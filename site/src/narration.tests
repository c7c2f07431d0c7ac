import ./samples { just, sample_table, the }
import ./waiter { Response }

test "a table is described guest by guest" {
  expect describe_table(sample_table())
    == "The Fox has a full red cup, an empty blue cup and an empty red bowl. "
      + "The Bear has an empty yellow cup. "
      + "The Owl has a full blue bowl and a full yellow jug. The Hare has nothing."
}

fn told(response: Response) -> Text {
  laid = sample_table()
  narrate(Exchange { sentence: [:verb(:swap), :color(:red)], before: laid, response, after: laid })
}

test "each response is told with the right dishes, in the right order" {
  expect told(:does(:bring(1, :hare))) == "He brings the blue cup to the Hare."
  expect told(:does(:swap(2, 5))) == "He swaps the red bowl with the yellow jug."
  expect told(:does(:pour(5, 2))) == "He pours the yellow jug into the red bowl."
  expect told(:balks(:pour(0, 0), :already_full))
    == "He would pour the red cup into itself, but that’s full already."
  expect told(:points([2, 4])) == "He points to the red bowl and the blue bowl, and moves nothing."
  expect told(:is_puzzled(0)) == "He’s lost from the very first tile."
  expect told(:is_puzzled(1)) == "He follows 1 tile, and then he’s lost."
  expect told(:is_puzzled(2)) == "He follows every tile, and waits for the rest."
}

test "each refusal is told with its own reason" {
  expect told(:balks(:bring(0, :fox), :already_there))
    == "He would bring the red cup to the Fox, but it’s there already."
  expect told(:balks(:bring(5, :fox), :no_room))
    == "He would bring the yellow jug to the Fox, but there’s no room."
  expect told(:balks(:swap(4, 4), :same_guest))
    == "He would swap the blue bowl with itself, but that would change nothing."
  expect told(:finds_nothing([just(:jug)])) == "He looks for the jug, and finds none."
  expect told(:finds_nothing([the(:red, :jug), the(:yellow, :bowl)]))
    == "He looks for the red jug and the yellow bowl, and finds neither."
}
