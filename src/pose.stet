// Where a prop can be, and the moves that take it there. Everything goes in whole steps, so a move
// can always be taken back exactly.
import ./stage

pub const max_across = stage.screen_width / 2
pub const max_up = stage.screen_height / 2
pub const max_nearness = 8
pub const turn_steps = 24
pub const swivel_steps = 12

pub type Across = Int where -max_across <= it <= max_across
pub type Up = Int where -max_up <= it <= max_up
pub type Nearness = Int where 0 <= it <= max_nearness
pub type Turn = Int where 0 <= it < turn_steps
pub type Swivel = Int where 0 <= it < swivel_steps

// A prop's center is on the line from the lamp to the point (`across`, `up`) of the screen. So a
// prop that's brought nearer heads straight for the lamp, and its shadow swells where it is.
pub data Pose {
  across: Across,
  up: Up,
  nearness: Nearness = 0,
  turn: Turn = 0,      // Counterclockwise, as seen from the lamp.
  swivel: Swivel = 0,  // About the prop's own upright axis. Its right end goes toward the screen.
}

pub fn Pose.turn_degrees(self) -> Int { @turn * 360 / turn_steps }

pub fn Pose.swivel_degrees(self) -> Int { @swivel * 360 / swivel_steps }

pub type Move =
  | left
  | right
  | raise
  | lower
  | nearer
  | farther
  | turn_left
  | turn_right
  | swivel_left
  | swivel_right

// A move that would leave the stage changes nothing.
pub fn Pose.after(self, move: Move) -> Pose {
  match move {
    :left => Pose { ..self, across: max(@across - 1, -max_across) }
    :right => Pose { ..self, across: min(@across + 1, max_across) }
    :raise => Pose { ..self, up: min(@up + 1, max_up) }
    :lower => Pose { ..self, up: max(@up - 1, -max_up) }
    :nearer => Pose { ..self, nearness: min(@nearness + 1, max_nearness) }
    :farther => Pose { ..self, nearness: max(@nearness - 1, 0) }
    :turn_left => Pose { ..self, turn: (@turn + 1).floor_mod(turn_steps) }
    :turn_right => Pose { ..self, turn: (@turn - 1).floor_mod(turn_steps) }
    :swivel_left => Pose { ..self, swivel: (@swivel + 1).floor_mod(swivel_steps) }
    :swivel_right => Pose { ..self, swivel: (@swivel - 1).floor_mod(swivel_steps) }
  }
}

// Returns moves that lead from one pose to another. The game doesn't call this. It's here for its
// claim, that there's always a way, and for tests to play by.
pub fn route(from: Pose, to: Pose) -> List<Move> {
  claim terminates
  claim never panics
  claim after_all(from, result) == to

  var moves = List<Move>(), pose = from
  while pose != to {
    invariant after_all(from, moves) == pose
    decreases steps_between(pose, to)

    move = step_toward(pose, to)
    moves.push(move)
    pose = pose.after(move)
  }

  moves
}

fn step_toward(from: Pose, to: Pose) -> Move {
  claim if from != to {
    steps_between(from.after(result), to) < steps_between(from, to)
  }

  if from.across != to.across {
    return if from.across < to.across { :right } else { :left }
  }

  if from.up != to.up {
    return if from.up < to.up { :raise } else { :lower }
  }

  if from.turn != to.turn {
    return if from.turn < to.turn { :turn_left } else { :turn_right }
  }

  if from.swivel < to.swivel { return :swivel_left }
  if from.swivel > to.swivel { return :swivel_right }
  if from.nearness < to.nearness { :nearer } else { :farther }
}

pub spec fn after_all(start: Pose, moves: [Move]) -> Pose {
  latest = moves.last() else return start
  after_all(start, moves[..moves.size - 1]).after(latest)
}

spec fn steps_between(a: Pose, b: Pose) -> Int {
  (a.across - b.across).abs()
    + (a.up - b.up).abs()
    + (a.nearness - b.nearness).abs()
    + (a.turn - b.turn).abs()
    + (a.swivel - b.swivel).abs()
}
