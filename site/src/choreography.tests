import ./commands { Command }
import ./dishes { Dish }
import ./samples { feast_grammar, just, plain_grammar, sample_table, the, tiles, twins_table }
import ./waiter { hear }

fn exchange_for(command: Command) -> Exchange {
  hear(plain_grammar(), sample_table(), plain_grammar().say(command, :what))
}

test "every performance starts at the table before, stays in the picture, and ends at the table after" {
  for command in plain_grammar().commands() {
    exchange = exchange_for(command)
    script = script_for(exchange)
    expect script.pose_at(0.0) == at_rest(exchange.before)
    expect script.pose_at(script.seconds() + 0.01).dishes == dish_poses(exchange.after)
    expect script.seconds() < 7.0
    for step in script.steps {
      expect step.pose.dishes.all(dish => 0.0 < dish.at.x < scene_width)
    }
  }
}

test "while he points, no dish moves, and the markers stay afterward" {
  script = script_for(exchange_for(:bring(just(:cup), :hare)))
  expect script.steps.all(step => step.pose.dishes == script.start.dishes)
  expect script.last_pose().pointed == [0, 1, 3]
}

test "tea runs from the dish that's tilted into the one that's named" {
  script = script_for(exchange_for(:pour(just(:jug), the(:blue, :cup))))
  [step] = script.steps.filter(step => step.pose.stream is not none) else panic("it runs once")
  expect step.pose.dishes.map(dish => dish.tilt > 0.0) == [false, false, false, false, false, true]
  expect step.pose.stream?.bottom.x == step.pose.dishes[1].at.x
}

fn from_left_to_right(laid: Table) -> List<Dish> {
  poses = dish_poses(laid)
  var indexes = List.filled_by(poses.size, i => i)
  indexes.sort_with((a, b) => poses[a].at.x < poses[b].at.x)
  indexes.map(i => laid.dishes[i])
}

test "the picture doesn't show which twin is which" {
  laid = twins_table().after(:bring(2, each(Guest.fox, Guest.owl, Guest.hare)))
  var traded = copy laid.dishes
  traded.swap(0, 2)
  expect from_left_to_right(Table(traded, allows_twins: true)) == from_left_to_right(laid)
}

test "filling the empty one of two twins that stand together moves neither" {
  laid = twins_table()
    .after(:pour(0, 2))
    .after(:bring(2, :fox))
    .after(:bring(3, :hare))
    .after(:pour(5, 3))
  exchange =
    hear(feast_grammar(), laid, tiles("yellow -what cup -what empty -where cup -where pour"))
  script = script_for(exchange)
  expect exchange.response == :does(:pour(3, 0))
  expect script.last_pose().dishes.map(dish => dish.at) == script.start.dishes.map(dish => dish.at)
}
