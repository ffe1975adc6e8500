// What the terminal shows: the pictures, the meters, the advice and the legend.
import extra/tui { Color, Frame }
import ./figures { Figure }
import ./pixels { extent, pixels_of }
import ./player { Choices, Player, words_of }
import ./pose { Pose }
import ./prop { Prop }
import ./solid { Solid }

const shadow_inks: List<Ink> = [:covered, :spill, :selected_covered, :selected_spill]

fn lone(solid: Solid, pose: Pose) -> Figure {
  Figure { title: "The Sample", marks: [Prop { solid, pose }] }
}

// The pictures.

test "a ball's shadow is round in a terminal of any shape" {
  size = each((80, 24), (200, 30), (81, 61), (211, 57))
  var player = Player.new(lone(:ball(16.0), Pose { across: 9, up: 0 }), size)
  (width, height) = extent(pixels_of(player.walk(0, Pose { across: 0, up: 0 }), shadow_inks))
  expect width >= 20 and (width - height).abs() <= 1
}

test "the stage is on the left and the screen on the right, and both follow a move" {
  var player = Player.new(figures.cottage)
  (before, after) = (player.press(""), player.press("+++"))
  for frame in [before, after] {
    on_stage = pixels_of(frame, [:lamp, :beam])
    expect not on_stage.is_empty() and on_stage.all(pixel => pixel.0 < 32)
    on_screen = pixels_of(frame, shadow_inks)
    expect not on_screen.is_empty() and on_screen.all(pixel => pixel.0 >= 32)
  }

  for ink in [Ink.selected_prop, :selected_spill] {
    expect pixels_of(after, [ink]) != pixels_of(before, [ink])
  }
}

test "without color, the stage, the screen, the meters and the curtain call all use glyphs" {
  var player = Player { ..Player.new(figures.cottage), medium: :glyphs }
  backstage = player.press("").text()
  expect ["**", "222", "XXX", "░░░", "xx spill"].all(glyphs => backstage.contains(glyphs))
  _ = player.press("hhh")
  finale = player.wait().text()
  expect ["▒▒", "███", "==="].all(glyphs => finale.contains(glyphs))
}

// The meters.

test "the colors and the meters agree on what's uncovered and what spills" {
  // The tile's shadow is 20 by 20, and it's put 5 to the left of the figure.
  var player = Player.new(lone(:block(16.0, 16.0, 0.01), Pose { across: 5, up: 0 }))
  frame = player.walk(0, Pose { across: 0, up: 0 })
  expect frame.text().contains("uncovered 25%") and frame.text().contains("spill 25%")
  spill = pixels_of(frame, [:selected_spill])
  uncovered = pixels_of(frame, [:uncovered])
  expect (spill.size, pixels_of(frame, [:selected_covered]).size, uncovered.size) == (100, 300, 100)
  expect spill[0].0 + 20 == uncovered[0].0
}

// The mark's shadow is 20 by 20, and so is the tile's until it's moved toward the lamp or swiveled.
fn tile_at(at: Pose) -> Frame {
  var player = Player.new(lone(:block(16.0, 16.0, 0.01), Pose { across: 0, up: 0 }))

  // Edge on, it can't win on its way there.
  _ = player.walk(0, Pose { across: -16, up: 13, swivel: 3 })
  _ = player.walk(0, Pose { ..at, swivel: 3 })
  player.walk(0, at)
}

test "each meter shows its own amount, as a part of the figure's area" {
  (at, uncovered, spill) = each(
    (Pose { across: 0, up: 0, nearness: 2 }, "0%", "44%"),   // 24 by 24
    (Pose { across: 0, up: 0, swivel: 3 }, "100%", "0%"),    // edge on
    (Pose { across: 3, up: 0, nearness: 2 }, "5%", "49%"),   // 1 by 20 is left bare
    (Pose { across: 3, up: 3, nearness: 2 }, "10%", "54%"),  // 9.75% and 53.75%, rounded up
  )

  expect words_of(tile_at(at)).contains("uncovered {uncovered} ██ spill {spill} goal: 10% each")
}

test "a meter has its part's color, and turns green when the amount is small enough" {
  (amount, percent, color) = each((100, "10%", Color.green), (101, "11%", Color.usual))
  verdict = Verdict {
    figure_area: 1000,
    uncovered: amount,
    spilled: amount,
    misses_a_part: false,
    has_a_stray_part: false,
  }

  runs = meters(:colors, verdict).filter(run => run.style != faint)
  expect runs.map(run => (Text(run.text.trim()), run.style.color)) == [
    ("██", Ink.uncovered.color),
    ("uncovered", :usual),
    (percent, color),
    ("██", Ink.spill.color),
    ("spill", :usual),
    (percent, color),
  ]
}

test "without color, a meter has its part's glyph" {
  text = meters(:glyphs, Puzzle.new(figures.cottage).verdict).map(run => run.text).join("")
  expect text.contains("░░ uncovered") and text.contains("xx spill")
}

// The advice and the stars.

test "it says why a shadow that's close in area doesn't win" {
  var player = Player.new(figures.fish)
  expect player.press("").text().contains("Cover the faint figure with shadow.")
  for at in 0..3 { _ = player.walk(at, figures.fish.marks[at].pose) }
  expect player.press("").text().contains("One part is still bare")
}

test "a figure that's nearly made has no star yet" {
  var player = Player.new(figures.fish)
  expect player.play("hhh").starts_with("☆ 1/1 The Fish Nearly!")
  expect player.play("h").starts_with("★ 1/1 The Fish Bravo!")
}

test "it says so when the only fault is a part that sticks out" {
  // The ball's mark is inside the tile's, so nothing is bare while the ball waits in the wings.
  middle = Pose { across: 0, up: 0 }
  marks = [Solid.block(16.0, 16.0, 0.01), :ball(2.0)].map(solid => Prop { solid, pose: middle })
  var player = Player.new(Figure { title: "The Sample", marks })
  expect player.walk(0, middle).text().contains("Nearly! One part sticks out.")
  expect player.walk(1, middle).text().contains("Bravo!")
}

test "a blob that smothers the figure is told that it spills, and not to cover the figure" {
  var player = Player.new(figures.cottage)
  words = player.play("1h++++2h++++3h")
  expect words.contains("uncovered 0% ██ spill 84%")
  expect words.contains("Too much shadow spills outside.") and not words.contains("Cover the")
}

test "the advice is always true of the shadow" {
  verdict = Verdict {
    figure_area: 1000,
    uncovered: each(0, 100, 101, 1000),
    spilled: each(0, 100, 101, 3000),
    misses_a_part: each(false, true),
    has_a_stray_part: each(false, true),
  }

  is_close = verdict.uncovered <= 100 and verdict.spilled <= 100
  expect match advice_on(verdict) {
    "Cover the faint figure with shadow." => verdict.uncovered > 100
    "Too much shadow spills outside." => verdict.spilled > 100
    "Nearly! One part is still bare." => is_close and verdict.misses_a_part
    "Nearly! One part sticks out." => is_close and verdict.has_a_stray_part
    "Bravo!" => verdict.is_win()
    else => false
  }
}

// The rows below the pictures.

test "the legend lists the keys that work, before a win and at the curtain call" {
  var player = Player.new(figures.cottage)
  before = player.play("")
  expect before.ends_with(
    "Tab select ←→ slide ↑↓ raise +/- to/from lamp z/x turn c/v swivel Shift-arrow stride "
      + "h help u/y undo/redo r reset n/p figure q quit"
  )
  _ = player.press("hhh")
  expect words_of(player.wait())
    .ends_with("Enter go on u/y undo/redo r play it again n/p figure q quit")
}

test "the legends leave the pictures their rows" {
  (columns, rows) = each((72, 22), (80, 24))
  var player = Player.of_whole_show((columns, rows))
  expect player.press("hhh").text().lines()[rows - 3].contains("goal: 10% each")
  expect player.wait_for(1s).text().lines()[rows - 2].contains("with 3 helping hands")
}

test "the words Not saved hide and move nothing, backstage, at a curtain call or at the notice" {
  var player = Player.of_whole_show()
  _ = player.press(each("p", "phhhhhhh"))
  _ = player.wait_for(1s)
  saved = player.resize(each((72, 22), (73, 22), (80, 24), (50, 16))).text()
  player.is_unsaved = true
  unsaved = player.press("").text()
  expect unsaved.contains("Not saved") and not saved.contains("Not saved")
  for row, line in unsaved.replace("Not saved", "").trim_end().lines() {
    expect line.trim_end() == saved.lines()[row].trim_end()
  }

  expect unsaved.words().count() == saved.words().count() + 2
}

// Nothing hurries the player.

test "nothing changes while the player thinks" {
  var player = Player.new(figures.rabbit)
  before = player.press("+x").runs()
  expect player.session.next_timeout() is none
  player.session.advance(24h)
  expect player.press("").runs() == before
}

test "whatever keys are pressed, time alone changes nothing before a win" (choices: Choices) {
  var player = Player.of_whole_show((72, 22))
  _ = player.press("")
  for choice in choices {
    frame = player.press_any(choice)
    if not player.show.puzzle().is_won() { expect player.session.next_timeout() is none }
    player.session.advance(1h)
    later = player.press("")
    if not player.show.puzzle().is_won() { expect later.runs() == frame.runs() }
  }
}
