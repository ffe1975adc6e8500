import ./figures { Figure }
import ./pixels { pixels_of }
import ./pose { Pose }
import ./prop { Prop }

fn won(figure: Figure) -> Puzzle {
  var puzzle = Puzzle.new(figure)
  while not puzzle.is_won() { puzzle.ask_for_help() }
  puzzle
}

fn seen(puzzle: Puzzle, time: Duration, ink: Ink) -> List<(Int, Int)> {
  var frame = Frame.new((80, 21))
  draw(edit frame, :colors, puzzle, time)
  pixels_of(frame, [ink])
}

test "the curtains start closed, and open on the figure" {
  puzzle = won(figures.rabbit)
  expect seen(puzzle, starts, :lit).is_empty() and seen(puzzle, starts, :covered).is_empty()
  expect 0 < seen(puzzle, 1700ms, :lit).size < seen(puzzle, 2500ms, :lit).size
  expect seen(puzzle, 2500ms, :covered).size > 400
}

test "each figure moves, and comes to rest as the player left it" {
  puzzle = won(figures.all[each(0..figures.all.size)])
  at_rest = seen(puzzle, 2500ms, :covered)
  expect seen(puzzle, 3s, :covered) != at_rest
  expect seen(puzzle, ends, :covered) == at_rest
}

test "the bows are taken by the player's own arrangement, and not by the figure" {
  // Walking in from the left, the ball wins before it reaches its mark.
  mark = Prop { solid: :ball(16.0), pose: Pose { across: 0, up: 0 } }
  figure = Figure { title: "", marks: [mark] }
  var near_enough = Puzzle.new(figure)
  for _ in 0..13 { near_enough.move(:lower) }
  while not near_enough.is_won() { near_enough.move(:right) }
  expect near_enough.props[0].pose == Pose { across: -1, up: 0 }
  expect seen(near_enough, ends, :covered)[0].0 < seen(won(figure), ends, :covered)[0].0
}

test "the roses have all landed by the end" {
  expect rose_at(each(0..rose_count), ends.float_seconds()) is some(rose) and rose.y < floor_y
  puzzle = won(figures.cottage)
  expect seen(puzzle, starts, :rose).is_empty() and seen(puzzle, ends, :rose).size >= rose_count
}
