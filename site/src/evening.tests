import ./asking { ask_by_color }

const supper = Invitation { meal: :supper, seed: 7 }

fn nonsense() -> List<Tile> { [:color(:red)] }

test "supper allows six experiments, and silence isn't one" {
  var evening = Evening(supper)
  expect not evening.speak([])
  for _ in 0..6 { expect evening.speak(nonsense()) }
  expect not evening.speak(nonsense())
  expect evening.experiments_left() == 0
}

test "each request takes one sentence, and can't be skipped" {
  round = Round(supper.meal, supper.seed)
  var evening = Evening(supper)
  for course, request in round.requests {
    evening.move_on()
    evening.move_on()
    expect evening.course() == course and evening.table_now(round) == request.laid
    expect evening.speak(if course == 1 { nonsense() } else { request.solution })
    expect not evening.speak(request.solution)
  }

  evening.move_on()
  expect evening.stage == :over
  expect evening.answers_heard(round).map(answer => answer.is_right) == [true, false, true]
}

test "an experiment starts from the table that the last one left" {
  round = Round(supper.meal, supper.seed)
  there = round.language.grammar.say(ask_by_color(:swap(0, 1), round.laid), :what)
  var evening = Evening(supper)
  expect evening.speak(there)
  expect evening.table_now(round) == round.laid.after(:swap(0, 1))
  expect evening.speak(there)
  expect evening.table_now(round) == round.laid
}

test "a saved evening reads back, unless it breaks the rules" {
  var evening = Evening(supper)
  evening.note(:color(:red), some(:ending(:goal, :first)))
  expect evening.speak(nonsense())
  saved = json.encode(evening)
  expect json.try_decode<Evening>(saved) == evening
  expect json.try_decode<Evening>(saved.replace("experimenting", "over")) is none
}

test "an invitation reads back from its code" (invitation: Invitation) {
  expect Invitation.read(invitation.code()) == invitation
}

expect Invitation.read(each("", "supper", "supper-", "lunch-4", "supper-x")) is none
