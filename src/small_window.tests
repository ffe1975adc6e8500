// The notice in a small window, what shows in the smallest ones that play, and resizing.
import ./figures
import ./keyboard { key_for }
import ./pixels { extent, pixels_of }
import ./player { Player, words_of }
import ./pose { Move }
import ./show { Show }

fn notice_for(size: (Int, Int)) -> Text {
  "Make the window at least 72 by 22. It's {size.0} by {size.1} now. q quits."
}

test "a small window shows only a notice, with its present size" {
  var player = Player.of_whole_show((50, 16))
  expect player.play("p1h2h3h5h6h7h")
    == "Make the window at least 72 by 22. It's 50 by 16 now. q quits."
  for size in [(71, 22), (72, 21)] { expect words_of(player.resize(size)) == notice_for(size) }
  _ = player.press("q")
  expect player.session.has_quit()
}

test "the notice wraps between words, and is cut off where that doesn't fit" {
  (size, text) = each(
    ((71, 1), "Make the window at least 72 by 22. It's 71 by 1 now. q quits."),
    ((50, 16), "Make the window at least 72 by 22. It's 50 by 16\nnow. q quits."),
    ((15, 9), "Make the window\nat least 72 by\n22. It's 15 by\n9 now. q quits."),
    ((14, 2), "Make the\nwindow at"),
    ((5, 4), "Make\nthe\nwindo\nat"),
    ((1, 1), "M"),
  )

  var player = Player.of_whole_show(size)
  expect player.press("").text().trim_end() == text
}

test "in the smallest windows, the ship's mast shows and the words can be read" {
  var player = Player.of_whole_show(each((72, 22), (80, 23)))
  frame = player.press("p1h2h3h5h6h7h")
  words = words_of(frame)
  expect words.contains("uncovered 11% ██ spill 3%") and not words.contains("Make the window")
  (width, height) = extent(pixels_of(frame, [:uncovered]))
  expect width <= 2 and height >= 20
  props = ["1 block", "2 wedge", "3 wedge", "4 rod", "5 wedge", "6 wedge", "7 wedge"]
  expect props.all(prop => words.contains(prop))
  expect ["near 0/8", "turn 270°", "swivel 0°"].all(line => words.contains(line))
}

// Returns the whole show, with one figure on the stage and all but one of its props on their marks.
fn show_without(level: Size, left_out: Size) -> Show {
  var show = Show.new(figures.all)
  for _ in 0..level { show.next_figure() }
  for at, mark in figures.all[level].marks {
    if at != left_out and not show.puzzle().is_won() {
      show.edit_puzzle((edit puzzle) => {
        puzzle.select(at)
        puzzle.ask_for_help()
      })
    }
  }

  show
}

// A window has either the notice alone, or the bare part of the figure and all the overhead words.
fn expect_fair_view(show: Show, size: (Int, Int)) {
  var player = Player.of(show, size)
  frame = player.press("")
  words = words_of(frame)
  if size.0 < 72 or size.1 < 22 {
    expect words == notice_for(size)
    return
  }

  expect not pixels_of(frame, [:uncovered]).is_empty()
  puzzle = show.puzzle()
  for at, prop in puzzle.props { expect words.contains("{at + 1} {prop.solid.title()}") }
  at = puzzle.props[puzzle.selected].pose
  for line in [
    "near {at.nearness}/8",
    "turn {at.turn_degrees()}°",
    "swivel {at.swivel_degrees()}°",
  ] {
    expect words.contains(line)
  }
}

test "around the smallest window, every part of every figure shows, or else the notice does" {
  level = each(0..figures.all.size)
  show = show_without(level, each(0..figures.all[level].marks.size))
  for size in [(50, 16), (71, 40), (120, 21), (72, 22), (72, 23), (73, 40), (74, 22), (120, 22)] {
    expect_fair_view(show, size)
  }
}

type Columns = Int where 40 <= it <= 140
type Rows = Int where 12 <= it <= 50

test "in any window, a part that's left out shows, or else the notice does" (
  figure: u8,
  prop: u8,
  columns: Columns,
  rows: Rows,
) {
  level = figure % figures.all.size
  expect_fair_view(show_without(level, prop % figures.all[level].marks.size), (columns, rows))
}

test "the terminal's size doesn't change the verdict, however small it is" {
  var player = Player.new(figures.cottage, (each(72, 150), each(22, 50)))
  for at, mark in figures.cottage.marks { _ = player.walk(at, mark.pose) }
  expect player.show.puzzle().is_won()
  for columns in [0, 1, 7, 40, 150] {
    for rows in [0, 1, 5, 50] {
      _ = player.resize((columns, rows))
      expect player.show.puzzle().is_won()
    }
  }
}

test "keys that are pressed in a small window do nothing, then or later" {
  var player = Player.of_whole_show()
  before = player.press("hh").runs()
  _ = player.resize((60, 20))
  _ = player.press("hrn\t→")
  expect player.resize((80, 24)).runs() == before
  _ = player.press("h")
  expect words_of(player.wait()).contains("The Cottage, with 3 helping hands")
}

test "a curtain call waits while the window is small" {
  var player = Player.of_whole_show()
  _ = player.press("hhh")
  before = player.wait_for(2s).runs()
  _ = player.resize((50, 16))
  _ = player.wait_for(10s)
  expect player.resize((80, 24)).runs() == before
  expect not player.wait_for(900ms).text().contains("Encore!")
  expect player.wait_for(200ms).text().contains("Encore!")
}

test "a beat that falls due just as the window shrinks isn't counted" {
  var player = Player.of_whole_show()
  _ = player.press("hhh")
  player.set_size((1, 1))
  _ = player.wait_for(50ms)
  expect player.show.applause == 0s
}

table Window | size: (Int, Int) | is_playable: Bool {
  tiny       | (1, 1)           | false
  narrow     | (71, 30)         | false
  low        | (100, 21)        | false
  smallest   | (72, 22)         | true
  usual      | (80, 24)         | true
}

type Beats = Int where 0 <= it <= 20
type Happening = resize(Window) | key(u8) | help | wait(Beats)
type Happenings = List<Happening> where it.size <= 15

const every_key: List<Text> = "\t ⇤ \r 1 2 3 h r u y n p ⇒".split(' ').map(key => Text(key))
  + Move.all.map(move => Text(key_for(move)))

// The other player's window never changes, and has just the keys and the time that were seen.
test "neither resizing, nor keys or time behind the notice, changes the game" (
  starts_won: Bool,
  happenings: Happenings,
) {
  var player = Player.of_whole_show(), other = Player.of_whole_show(), window = Window.usual
  opening = if starts_won { "hhh" } else { "hh" }
  _ = player.press(opening)
  _ = other.press(opening)
  for happening in happenings {
    match happening {
      :resize(to) => {
        window = to
        player.set_size(to.size)
      }
      :key(_) | :help => {
        typed = if happening is :key(choice) { every_key[choice % every_key.size][..] } else { "h" }
        _ = player.press(typed)
        if window.is_playable { _ = other.press(typed) }
      }
      :wait(beats) => {
        if window.is_playable {
          _ = player.press("")
          _ = other.wait_for(50ms * beats)
        }

        _ = player.wait_for(50ms * beats)
      }
    }

    expect player.show == other.show
  }

  expect player.resize((80, 24)).runs() == other.press("").runs()
}
