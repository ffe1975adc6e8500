import ./figures { Figure }
import ./pixels { pixels_of }
import ./player { Player, words_of }
import ./pose { Pose }
import ./prop { Prop }

fn won(figure: Figure) -> Puzzle {
  var puzzle = Puzzle.new(figure)
  while not puzzle.is_won() { puzzle.ask_for_help() }
  puzzle
}

fn seen(puzzle: Puzzle, time: Duration, ink: Ink) -> List<(Int, Int)> {
  var frame = Frame.new((80, 21))
  draw(edit frame, :colors, puzzle, time)
  pixels_of(frame, [ink])
}

test "the curtains start closed, and open on the figure" {
  puzzle = won(figures.rabbit)
  expect seen(puzzle, starts, :lit).is_empty() and seen(puzzle, starts, :covered).is_empty()
  expect 0 < seen(puzzle, 1700ms, :lit).size < seen(puzzle, 2500ms, :lit).size
  expect seen(puzzle, 2500ms, :covered).size > 400
}

test "each figure moves, and comes to rest as the player left it" {
  puzzle = won(figures.all[each(0..figures.all.size)])
  at_rest = seen(puzzle, 2500ms, :covered)
  expect seen(puzzle, 3s, :covered) != at_rest
  expect seen(puzzle, ends, :covered) == at_rest
}

test "the bows are taken by the player's own arrangement, and not by the figure" {
  // Walking in from the left, the ball wins before it reaches its mark.
  mark = Prop { solid: :ball(16.0), pose: Pose { across: 0, up: 0 } }
  figure = Figure { title: "", marks: [mark] }
  var near_enough = Puzzle.new(figure)
  for _ in 0..13 { near_enough.move(:lower) }
  while not near_enough.is_won() { near_enough.move(:right) }
  expect near_enough.props[0].pose == Pose { across: -1, up: 0 }
  expect seen(near_enough, ends, :covered)[0].0 < seen(won(figure), ends, :covered)[0].0
}

test "the roses have all landed by the end" {
  expect rose_at(each(0..rose_count), ends.float_seconds()) is some(rose) and rose.y < floor_y
  puzzle = won(figures.cottage)
  expect seen(puzzle, starts, :rose).is_empty() and seen(puzzle, ends, :rose).size >= rose_count
}

test "a win brings a curtain call, which ends and waits for the player" {
  var player = Player.new(figures.cottage)
  _ = player.walk(0, figures.cottage.marks[0].pose)
  expect pixels_of(player.press("hh"), [:curtain]).is_empty()
  var time = 0s
  while player.session.next_timeout() is some(wait) {
    player.session.advance(wait)
    time += wait
    _ = player.press("")
    expect time <= 7s
  }

  frame = player.press("")
  expect not pixels_of(frame, [:curtain]).is_empty() and frame.text().contains("Encore!")
  expect frame.text().contains("The Cottage, with 2 helping hands")
  expect pixels_of(player.press("r"), [:curtain]).is_empty()
}

test "the curtain call takes its time" {
  var player = Player.of_whole_show()
  _ = player.press("hhh")
  var now = 0s, frames = Map<Int, Frame>()
  for ms in [700, 750, 800, 900, 2900, 3100, 6500, 6950, 7000] {
    frames[ms] = player.wait_for(Duration.from_ms(ms) - now)
    now = Duration.from_ms(ms)
    is_backstage = ms < 800
    expect frames[ms].text().contains("goal: 10% each") == is_backstage
    expect pixels_of(frames[ms], [:curtain]).is_empty() == is_backstage
    expect frames[ms].text().contains("Encore!") == (ms > 3000)
    expect (player.session.next_timeout() is none) == (ms == 7000)
  }

  expect frames[7000].runs() != frames[6500].runs()
  expect player.wait_for(1h).runs() == frames[7000].runs()
}

test "coming back to a figure that's been made replays its curtain call from the start" {
  var player = Player.of_whole_show()
  _ = player.press("hhh")
  expect player.wait_for(8s).text().contains("Encore!")
  backstage = player.play("np")
  expect backstage.starts_with("★☆☆☆☆☆ 1/6 The Cottage") and backstage.contains("goal: 10% each")
  early = words_of(player.wait_for(2s))
  expect early.contains("with 3 helping hands") and not early.contains("Encore!")
  expect player.wait_for(2s).text().contains("Encore!")
}

test "the curtain call says how often the player was helped" {
  (helped, words) = each((0, "all your own work"), (1, "with 1 helping hand"))
  var player = Player.new(figures.cottage)
  _ = player.press("h".repeat(helped))
  for at, mark in figures.cottage.marks { _ = player.walk(at, mark.pose) }
  expect words_of(player.wait()).contains("The Cottage, {words} Enter")
}
