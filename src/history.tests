// One prop is enough here, and this is where it is after some turns.
fn turned(times: Size) -> List<Pose> { [Pose { across: 0, up: 0, turn: times % pose.turn_steps }] }

test "the last 500 steps can be taken back and done again" {
  taken = each(0, 1, 499, 500, 501, 1100)
  kept = min(taken, 500)
  var history = History.new(turned(0))
  for times in 1..=taken { history.add_move(turned(times), 0) }
  for back in 1..=kept {
    expect history.undo() == 0 and history.poses() == turned(taken - back)
  }

  expect history.undo() is none and history.poses() == turned(taken - kept)
  for back in reverse 0..kept {
    expect history.redo() == 0 and history.poses() == turned(taken - back)
  }

  expect history.redo() is none and history.poses() == turned(taken)
}

test "only a step discards those that could be redone" {
  var history = History.new(turned(0))
  history.add_move(turned(1), 0)
  _ = history.undo()
  history.add_move(turned(0), 0)
  history.add_restart(0)
  expect history.redo() == 0 and history.poses() == turned(1)
  _ = history.undo()
  history.add_move(turned(2), 0)
  expect history.redo() is none and history.poses() == turned(2)
}

test "a restart that only wipes out a request is a step" {
  var history = History.new(turned(0))
  history.add_help(turned(1), 0, 0)
  expect history.undo() == 0 and history.times_helped() == 1
  history.add_restart(0)
  expect history.times_helped() == 0 and history.redo() is none
  expect history.undo() == 0 and history.times_helped() == 1
}

test "a request and a restart still count when they're too old to take back" {
  var history = History.new(turned(0))
  history.add_help(turned(1), 0, 0)
  history.add_restart(0)
  history.add_help(turned(1), 0, 0)
  for times in 2..600 { history.add_move(turned(times), 0) }
  while history.undo() is not none {}
  expect history.times_helped() == 1
}
