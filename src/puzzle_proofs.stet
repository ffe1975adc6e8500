// Promises about whole runs of play. The game doesn't call these functions. Each plays a puzzle out
// from however its props stand, and claims that it's then won.
part of puzzle

// Returns how many requests it took.
pub fn ask_until_won(edit puzzle: Puzzle) -> Int {
  claim terminates
  claim never panics except [one_more]
  claim puzzle.is_won() and result <= puzzle.props.size

  var requests = 0
  while not puzzle.is_won() {
    invariant requests + stagehand.count_free(puzzle.figure.marks, puzzle.props)
      <= puzzle.props.size
    decreases stagehand.count_free(puzzle.figure.marks, puzzle.props)

    puzzle.ask_for_help()
    requests += 1
  }

  requests
}
