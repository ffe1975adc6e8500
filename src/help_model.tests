// Compares help with a plain model of its rules. The model measures between the points of two
// shadows, and asks of each mark which prop keeps it.
import ./figures
import ./history { History }
import ./levels { Level }
import ./pose { Move, Pose }
import ./prop { Prop }
import ./puzzle { Puzzle }
import ./silhouette { columns }

fn points_of(prop: Prop) -> List<(Int, Int)> {
  var points = List<(Int, Int)>()
  for at, is_dark in silhouette.cast_by([prop]) {
    if is_dark { points.push((at % columns, at / columns)) }
  }

  points
}

// The points are half a step apart.
fn are_within(a: Prop, b: Prop, steps: Int) -> Bool {
  [(a, b), (b, a)].all(((one, other)) => {
    others = points_of(other)
    points_of(one).all(p => others.any(q => max((p.0 - q.0).abs(), (p.1 - q.1).abs()) <= 2 * steps))
  })
}

// Returns the prop that help should place, and its mark.
fn model(marks: [Prop], props: [Prop], selected: Size) -> (Int, Prop) {
  round = List.filled_by(props.size, offset => (selected + offset) % props.size)
  keepers = marks.map(mark => {
    close = round.filter(at => props[at].solid == mark.solid and are_within(props[at], mark, 2))
    exact = close.filter(at => are_within(props[at], mark, 0))
    exact.last() else close.last()
  })

  for at in round {
    if keepers.has(at) { continue }
    var free = List<Prop>()
    for index, mark in marks {
      if keepers[index] is none and mark.solid == props[at].solid { free.push(mark) }
    }

    from = props[at].pose
    free.sort_by(mark => (mark.pose.across - from.across).abs() + (mark.pose.up - from.up).abs())
    return (at, free[0])
  }

  for at in round {
    mark = marks[keepers.find(at) else panic("every prop keeps a mark")]
    if not are_within(props[at], mark, 0) { return (at, mark) }
  }

  panic("props that are all on marks have won")
}

type Moves = List<Move> where it.size <= 4
type Spot = anywhere(Pose) | off_own_mark(Moves) | off_any_twins_mark(u8, Moves)

fn pose_at(spot: Spot, own: Prop, marks: [Prop]) -> Pose {
  twins = marks.filter(mark => mark.solid == own.solid)
  (mark, moves) = match spot {
    :anywhere(pose) => return pose
    :off_own_mark(away) => (own, away)
    :off_any_twins_mark(twin, away) => (twins[twin % twins.size], away)
  }

  var moved = mark.pose
  for move in moves { moved = moved.after(move) }
  moved
}

fn expect_help_as_modeled(edit puzzle: Puzzle) {
  (placed, mark) = model(puzzle.figure.marks, puzzle.props, puzzle.selected)
  var expected = copy puzzle.props
  expected[placed] = mark
  puzzle.ask_for_help()
  expect puzzle.selected == placed and puzzle.props == expected
}

test "help matches the model, all the way to a win" (level: Level, spots: [Spot; 7], first: u8) {
  marks = figures.all[level].marks
  poses = List.filled_by(marks.size, at => pose_at(spots[at], marks[at], marks))
  var puzzle = Puzzle.of(figures.all[level], History.new(poses), first % marks.size)
  while not puzzle.is_won() { expect_help_as_modeled(edit puzzle) }
}

test "help matches the model however the teapot's three rods share two marks" {
  marks = figures.teapot.marks
  var poses = marks.map(mark => mark.pose)
  for rod in 4..7 {
    on = marks[each(4, 5)].pose
    poses[rod] = each(on, on.after(:left))
  }

  var puzzle = Puzzle.of(figures.teapot, History.new(poses), each(4..7))
  expect_help_as_modeled(edit puzzle)
}

// Two shadows that were each within two steps of a third would be within four of each other.
test "no prop can be close to two marks at once" {
  marks = figures.all[each(0..figures.all.size)].marks
  for at, mark in marks {
    expect not marks[..at].any(other => other.solid == mark.solid and are_within(mark, other, 4))
  }
}
