const middle = Pose { across: 0, up: 0 }

table opposite(move: Move) -> Move {
  :left         => :right
  :right        => :left
  :raise        => :lower
  :lower        => :raise
  :nearer       => :farther
  :farther      => :nearer
  :turn_left    => :turn_right
  :turn_right   => :turn_left
  :swivel_left  => :swivel_right
  :swivel_right => :swivel_left
}

test "the opposite move takes a move back" (pose: Pose, move: Move) {
  moved = pose.after(move)
  expect moved == pose or moved.after(opposite(move)) == pose
}

test "a prop stops at the edges of the stage" {
  corner = Pose { across: 24, up: 20, nearness: 8 }
  expect corner.after(each(Move.right, :raise, :nearer)) == corner
}

test "turning and swiveling go all the way around" {
  expect middle.after(:turn_right).turn == 23 and middle.after(:swivel_right).swivel == 11
}

test "a route leads from any pose to any other" (from: Pose, to: Pose) {
  var pose = from
  for move in route(from, to) { pose = pose.after(move) }
  expect pose == to
}
