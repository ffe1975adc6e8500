// Promises about winning and about whole runs of play. The game doesn't call these functions. All
// but the first play a puzzle on from however its props stand, and claim how that ends.
part of puzzle

pub proof fn the_marks_win(puzzle: Puzzle) {
  claim if identical(puzzle.props, puzzle.figure.marks) { puzzle.is_won() }
}

// Returns how many requests it took.
pub fn ask_until_won(edit puzzle: Puzzle) -> Int {
  claim terminates
  claim never panics except [one_more]
  claim puzzle.is_won() and result <= puzzle.props.size

  var requests = 0
  while not puzzle.is_won() {
    invariant requests + stagehand.count_without_exact_prop(puzzle.figure.marks, puzzle.props)
      <= puzzle.props.size
    decreases stagehand.count_without_exact_prop(puzzle.figure.marks, puzzle.props)

    puzzle.ask_for_help()
    requests += 1
  }

  requests
}

// Takes each prop to its own mark, with nothing but the player's moves. A win may come sooner.
pub fn move_until_won(edit puzzle: Puzzle) {
  claim terminates
  claim never panics
  claim puzzle.is_won()

  marks = copy puzzle.figure.marks
  for at, mark in marks {
    invariant puzzle.is_won() or every done in 0..at { puzzle.props[done].pose == marks[done].pose }

    puzzle.walk(at, mark.pose)
  }

  prove puzzle.is_won() or identical(puzzle.props, puzzle.figure.marks)
}

fn Puzzle.walk(edit self, at: Size, to: Pose) {
  require at < @props.size
  claim @is_won() or @props[at].pose == to
  claim if (old self).is_won() { @is_won() }
  claim every other in 0..@props.size {
    other == at or @props[other].pose == (old @props)[other].pose
  }

  @select(at)
  from = @props[at].pose
  moves = pose.route(from, to)
  for done, move in moves {
    invariant @is_won() or @props[at].pose == pose.after_all(from, moves[..done])

    @move(move)
  }
}

// Takes back any number of steps, and does them again.
pub fn go_back_and_return(edit puzzle: Puzzle, count: Size) {
  require count <= puzzle.history.latest
  claim identical(puzzle.props, old puzzle.props) and puzzle.history == old puzzle.history

  spec before = puzzle.history
  for undone in 0..count {
    invariant identical(puzzle.figure, old puzzle.figure)
    invariant puzzle.history.is_behind(before, undone)

    _ = puzzle.undo()
  }

  for redone in 0..count {
    invariant identical(puzzle.figure, old puzzle.figure)
    invariant puzzle.history.is_behind(before, count - redone)

    _ = puzzle.redo()
  }
}
