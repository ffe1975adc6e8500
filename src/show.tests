fn Show.win(edit self) {
  while not @puzzle().is_won() { @edit_puzzle((edit puzzle) => puzzle.ask_for_help()) }
}

test "a figure is as it was left when the player comes back to it" {
  var show = Show.new(figures.all)
  show.edit_puzzle((edit puzzle) => puzzle.move(:raise))
  left = copy show.puzzle()
  show.previous_figure()
  expect show.puzzle().figure == figures.ship
  show.next_figure()
  expect show.puzzle() == left
}

test "going on passes over the figures that have been made" {
  var show = Show.new([figures.cottage, figures.fish, figures.cat])
  show.win()
  show.previous_figure()
  show.win()
  show.go_on()
  expect show.current == 1 and not show.is_complete()
  show.win()
  show.go_on()
  expect show.current == 2 and show.is_complete()
}

test "restarting a figure leaves the others alone" {
  var show = Show.new([figures.cottage, figures.fish])
  show.win()
  show.go_on()
  show.win()
  show.restart_figure()
  (restarted, new) = (show.puzzle(), Puzzle.new(figures.fish))
  expect restarted.figure == new.figure and restarted.props == new.props
  expect restarted.verdict == new.verdict and restarted.selected == 0
  expect restarted.times_helped() == 0 and show.puzzles[0].is_won()
}
