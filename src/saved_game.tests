import ./figures

// The Cottage is made, and the Fish is on the stage with a step each way.
fn sample_show() -> Show {
  var show = Show.new(figures.all)
  for _ in 0..3 { show.edit_puzzle((edit puzzle) => puzzle.ask_for_help()) }
  show.go_on()
  show.edit_puzzle((edit puzzle) => {
    puzzle.select(1)
    puzzle.move(:turn_left)
    puzzle.ask_for_help()
  })

  show.undo()
  show
}

test "a game comes back from its bytes just as it was" {
  expect decode(encode(SavedGame.of(sample_show())))?.resume(figures.all) == sample_show()
}

test "how far a curtain call has got isn't kept" {
  var show = sample_show()
  show.previous_figure()
  before = SavedGame.of(show)
  show.applaud(3s)
  expect SavedGame.of(show) == before and before.resume(figures.all).applause == 0s
}

test "bytes that are cut short, added to or changed in any one bit are refused" {
  var contents = encode(SavedGame.of(sample_show()))
  expect decode(contents + [0]) is none
  for at in 0..contents.size {
    expect decode(contents[..at]) is none
    for bit in 0..8 {
      contents[at] ^= 1 << bit
      expect decode(contents) is none
      contents[at] ^= 1 << bit
    }
  }
}

test "a game with the wrong number of figures or props doesn't fit" {
  var game = SavedGame.of(sample_show())
  expect game.fits(figures.all)
  match each(0..4) {
    0 => game.attempts.truncate(5)
    1 => game.attempts.swap(0, 1)
    2 => game.attempts[0].selected = 3
    else => game.current = 6
  }

  expect not game.fits(figures.all)
}
