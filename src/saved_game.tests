import codec
import ./figures

// The Cottage is made, and the Fish is on the stage with a step each way.
fn sample_show() -> Show {
  var show = Show.new(figures.all)
  for _ in 0..3 { show.edit_puzzle((edit puzzle) => puzzle.ask_for_help()) }
  show.go_on()
  show.edit_puzzle((edit puzzle) => {
    puzzle.select(1)
    puzzle.move(:turn_left)
    puzzle.ask_for_help()
  })

  show.undo()
  show
}

test "a game comes back from its bytes just as it was" {
  expect decode(encode(SavedGame.of(sample_show())))?.resume(figures.all) == sample_show()
}

test "how far a curtain call has got isn't kept" {
  var show = sample_show()
  show.previous_figure()
  before = SavedGame.of(show)
  show.applaud(3s)
  expect SavedGame.of(show) == before and before.resume(figures.all).applause == 0s
}

test "bytes that are cut short, added to or changed in any one bit are refused" {
  var contents = encode(SavedGame.of(sample_show()))
  expect decode(contents + [0]) is none
  for at in 0..contents.size {
    expect decode(contents[..at]) is none
    for bit in 0..8 {
      contents[at] ^= 1 << bit
      expect decode(contents) is none
      contents[at] ^= 1 << bit
    }
  }
}

test "a game with the wrong number of figures or props doesn't fit" {
  var game = SavedGame.of(sample_show())
  expect game.fits(figures.all)
  match each(0..4) {
    0 => game.attempts.truncate(5)
    1 => game.attempts.swap(0, 1)
    2 => game.attempts[0].selected = 3
    else => game.current = 6
  }

  expect not game.fits(figures.all)
}

// The program wrote this after h, ←, h and u, when help still put a close block back on its mark.
const older_game = """
  U2hhZG93IFRoZWF0ZXIgc2F2ZWQgZ2FtZQpZJVO/gnMbv2KmAn5ZrssAhDYDfjz0YQGdAgKjBYcNMUNjSEN0Tn8AAA0vAAEA
  LQsAAAAOEACkBB4WwUb0m9DdAAAAowWHDTFDY0hDdE5/AAANLwABAC0LAAAADhAAAAAAowWHDTFDY0hDdE5/BAAnAAABAC0L
  AAAADhAAAAAAowWHDTFDY0hDdE5/BAAnIAABAC0LAAAADhAAAAAAowWHDTFDY0hDdE5/BAAnAAABAC0LAAAADhAAAIQ2A348
  9GEBnQAApAWHDTFDY0hDdE5/AAANLwABAC0LAAAADhAAAgAtMAChBB4WwUb0m9DdAAAApAWHDTFDY0hDdE5/AAANLwABAC0L
  AAAADhAAAgAtMAAAhDYDfjz0YQGdAACmBYcNMUNjSEN0Tn8AAA0vAAEALQsAAAAOEAACAC0wAAEAADEAAgAAEgChBB4WwUb0
  m9DdAAAApgWHDTFDY0hDdE5/AAANLwABAC0LAAAADhAAAgAtMAABAAAxAAIAABIAAIQ2A3489GEBnQAApwWHDTFDY0hDdE5/
  AAANLwABAC0LAAAADhAAAgAtMAABAAAxAAIAABIAAAAPAAChBB4WwUb0m9DdAAAApwWHDTFDY0hDdE5/AAANLwABAC0LAAAA
  DhAAAgAtMAABAAAxAAIAABIAAAAPAAAAhDYDfjz0YQGdAACnBYcNMUNjSEN0Tn8AAA0vAAEALQsAAAAOEAACAC0wAAEAADEA
  AgAAEgAAAA8AAKEEHhbBRvSb0N0AAACnBYcNMUNjSEN0Tn8AAA0vAAEALQsAAAAOEAACAC0wAAEAADEAAgAAEgAAAA8AAACE
  NgN+PPRhAZ0AAKcFhw0xQ2NIQ3ROfwAADS8AAQAtCwAAAA4QAAIALTAAAQAAMQACAAASAAAADwAAoQQeFsFG9JvQ3QAAAKcF
  hw0xQ2NIQ3ROfwAADS8AAQAtCwAAAA4QAAIALTAAAQAAMQACAAASAAAADwAAAA==
  """

test "a game that was saved under the older rule for help opens with its steps" {
  contents = codec.from_base64(older_game.replace("\n", "")) else panic("it isn't base64")
  var show = decode(contents)?.resume(figures.all) else panic("it didn't open")
  expect encode(SavedGame.of(show)) == contents and show.puzzle().props[0].pose.across == -1
  start = Puzzle.new(figures.cottage).props
  show.redo()
  expect show.puzzle().props == [figures.cottage.marks[0], start[1], start[2]]
  for _ in 0..3 { show.undo() }
  expect show.puzzle().props == start and show.puzzle().times_helped() == 2
}
