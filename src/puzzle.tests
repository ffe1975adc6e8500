import vectors { vec2 }
import ./levels { Level }

type Action = select(Size) | move(Move) | help
type Actions = List<Action> where it.size <= 20

fn after_actions(level: Level, actions: Actions) -> Puzzle {
  var puzzle = Puzzle.new(figures.all[level])
  for action in actions {
    match action {
      :select(at) => puzzle.select(at % puzzle.props.size)
      :move(move) => puzzle.move(move)
      :help => puzzle.ask_for_help()
    }
  }

  puzzle
}

test "each figure starts unsolved, and moves alone solve it" {
  var puzzle = Puzzle.new(figures.all[each(0..figures.all.size)])
  expect not puzzle.verdict.is_close_in_area()
  for at, mark in copy puzzle.figure.marks { puzzle.walk(at, mark.pose) }
  expect puzzle.is_won()
}

test "at the start, every prop casts a shadow on the screen, and no two of them overlap" {
  shadows = Puzzle.new(figures.all[each(0..figures.all.size)]).props.map(prop => prop.shadow())
  var is_seen = List.filled(shadows.size, false)

  // These are a tenth of a step apart, which is finer than the judge's points.
  for x in -240..=240 {
    for y in -200..=200 {
      point = vec2(F64(x), F64(y)) / 10.0
      expect shadows.count(shadow => shadow.covers(point)) <= 1
      if shadows.find_where(shadow => shadow.covers(point)) is some(at) { is_seen[at] = true }
    }
  }

  expect is_seen.all(seen => seen)
}

test "the rabbit's ears can change places" {
  var puzzle = Puzzle.new(figures.rabbit), marks = copy figures.rabbit.marks
  marks.swap(2, 3)
  for at, mark in marks { puzzle.walk(at, mark.pose) }
  expect puzzle.is_won()
}

test "a figure that's been made can't be spoiled by a key that's still held down" {
  var puzzle = Puzzle.new(figures.cottage)
  for at, mark in figures.cottage.marks { puzzle.walk(at, mark.pose) }
  for _ in 0..10 { puzzle.move(:left) }
  expect puzzle.is_won()
}

test "a move changes only the selected prop" (level: Level, actions: Actions, move: Move) {
  before = after_actions(level, actions)
  var puzzle = copy before, expected = copy before.props
  puzzle.move(move)
  if not before.is_won() {
    expected[before.selected].pose = before.props[before.selected].pose.after(move)
  }

  expect puzzle.props == expected
}

test "selecting goes around, and ignores a prop that isn't there" {
  var puzzle = Puzzle.new(figures.cottage)
  puzzle.select_previous()
  puzzle.select(3)
  expect puzzle.selected == 2
  puzzle.select_next()
  expect puzzle.selected == 0
}

type Spot = anywhere(Pose) | on_mark(u8)

test "from any arrangement, help wins in at most one request for each prop" (
  level: Level,
  spots: [Spot; 7],
  first: u8,
) {
  figure = figures.all[level]
  count = figure.marks.size
  poses = spots[..count].map(spot => match spot {
    :anywhere(pose) => pose
    :on_mark(mark) => figure.marks[mark % count].pose
  })

  var puzzle = Puzzle.of(figure, History.new(poses), first % count)
  while not puzzle.is_won() {
    before = copy puzzle.props
    puzzle.ask_for_help()
    expect puzzle.figure.marks.has(puzzle.props[puzzle.selected])
    expect not before.has(puzzle.props[puzzle.selected])
    expect puzzle.props != before and puzzle.times_helped() <= count
  }
}

test "a stride stops at the move that wins, and is taken back whole" {
  var poses = figures.cottage.marks.map(mark => mark.pose)
  poses[0].across -= 2
  var strider = Puzzle.of(figures.cottage, History.new(poses), 0), walker = copy strider
  strider.stride(:right)
  while not walker.is_won() { walker.move(:right) }
  expect strider.is_won() and strider.props == walker.props
  expect strider.undo() and strider.props.map(prop => prop.pose) == poses
  expect not strider.is_won()
}
