// What each key does. Those for help and undo are in help.tests and undo.tests.
import ./figures
import ./keyboard { key_for }
import ./player { Choices, Player, words_of }
import ./pose { Pose }

test "Tab, Shift-Tab and the digits select a prop" {
  (typed, selected) = each(("\t", 1), ("⇤", 2), ("3", 2), ("29", 1))
  var player = Player.new(figures.cottage)
  _ = player.press(typed)
  expect player.show.puzzle().selected == selected
}

test "each key makes its move, and Shift makes a stride of it" {
  var player = Player.new(figures.cottage)
  start = player.show.puzzle().props[0].pose
  move = each(Move.all)
  _ = player.press("+" + key_for(move))
  expect player.show.puzzle().props[0].pose == start.after(:nearer).after(move)
  var strider = Player.new(figures.cottage)
  _ = strider.press("⇒")
  expect strider.show.puzzle().props[0].pose == Pose { ..start, across: start.across + 4 }
}

test "each key changes the one part of the pose that README.md says it does" {
  start = Pose { across: 11, up: -14, nearness: 1 }
  (typed, expected) = each(
    ("←", Pose { ..start, across: 10 }),
    ("→", Pose { ..start, across: 12 }),
    ("↑", Pose { ..start, up: -13 }),
    ("↓", Pose { ..start, up: -15 }),
    ("⇐", Pose { ..start, across: 7 }),
    ("⇒", Pose { ..start, across: 15 }),
    ("⇑", Pose { ..start, up: -10 }),
    ("⇓", Pose { ..start, up: -18 }),
    ("+", Pose { ..start, nearness: 2 }),
    ("=", Pose { ..start, nearness: 2 }),
    ("-", Pose { ..start, nearness: 0 }),
    ("_", Pose { ..start, nearness: 0 }),
    ("z", Pose { ..start, turn: 1 }),
    ("x", Pose { ..start, turn: 23 }),
    ("c", Pose { ..start, swivel: 1 }),
    ("v", Pose { ..start, swivel: 11 }),
  )

  var player = Player.new(figures.cottage)
  _ = player.press("2" + typed)
  expect player.show.puzzle().props[1].pose == expected
}

test "each figure can be made with the keys" {
  figure = figures.all[each(0..figures.all.size)]
  var player = Player.new(figure)
  expect not player.press("").text().contains("Bravo!")
  for at, mark in figure.marks { _ = player.walk(at, mark.pose) }
  expect player.press("").text().contains("Bravo!")
}

test "the keys in README.md's example make the Cottage, and show what it says" {
  var player = Player.of_whole_show()
  for (keys, shown) in [
    ("", "uncovered 88% ██ spill 56%"),
    ("1⇒⇒⇒⇒⇓⇓⇓⇓⇓++++", "uncovered 40% ██ spill 28%"),
    ("2⇐⇐⇐⇑⇑⇑⇑+", "uncovered 15% ██ spill 9%"),
    ("3zzzzzz+⇐⇐⇓", "☆☆☆☆☆☆"),
    ("⇓", "uncovered 9% ██ spill 3%"),
  ] {
    expect player.play(keys).contains(shown)
  }

  expect player.play("").starts_with("★☆☆☆☆☆ 1/6 The Cottage Bravo!")
  expect words_of(player.wait_for(1s)).contains("The Cottage, all your own work")
  expect player.play("\r").contains("The Fish")
}

test "whatever keys are pressed, the figure can still be made with the keys" (choices: Choices) {
  var player = Player.of_whole_show((72, 22))
  _ = player.press("")
  for choice in choices { _ = player.press_any(choice) }
  for at, mark in copy player.show.puzzle().figure.marks { _ = player.walk(at, mark.pose) }
  expect player.show.puzzle().is_won()
}

test "n and p look through the figures, and r starts one again" {
  var player = Player.of_whole_show()
  start = player.press("").runs()
  expect player.press("hnnn").text().contains("The Rabbit")
  expect player.press("ppp").runs() != start
  expect player.press("r").runs() == start
}

test "r starts only the figure on the stage again, before a win or after one" {
  var player = Player.of_whole_show()
  _ = player.press("hhhnhn" + each("+", "hhhhhh"))
  before = copy player.show.puzzles
  expect player.press("r").text().contains("★☆☆☆☆☆  3/6  The Cat")
  for at in [0, 1, 3, 4, 5] { expect player.show.puzzles[at] == before[at] }
  (restarted, new) = (player.show.puzzles[2], Puzzle.new(figures.cat))
  expect restarted.figure == new.figure and restarted.props == new.props
  expect restarted.verdict == new.verdict and restarted.selected == 0
  expect restarted.times_helped() == 0
}

test "Enter goes on only after a win, until the whole show is done" {
  var player = Player.of_whole_show()
  expect player.press("\r").text().contains("☆☆☆☆☆☆  1/6  The Cottage")
  expect player.press("hhh\r").text().contains("★☆☆☆☆☆  2/6  The Fish")
  text = player.press("hhhhhhh\r".repeat(5)).text()
  expect text.contains("★★★★★★") and text.contains("That's the whole show.")
}

test "Enter passes over a figure that's been made" {
  var player = Player.of_whole_show()
  expect player.press("nhhhhphhh\r").text().contains("★★☆☆☆☆  3/6  The Cat")
}

test "the game can be played with Caps Lock on" {
  var player = Player.of_whole_show()
  start = player.press("").runs()
  for (typed, shown) in [
    ("3ZZZZZZ", "turn 90°"),
    ("X", "turn 75°"),
    ("C", "swivel 30°"),
    ("V", "swivel 0°"),
    ("N", "2/6"),
    ("P", "1/6"),
    ("", "turn 75°"),
  ] {
    expect player.press(typed).text().contains(shown)
  }

  expect player.press("R").runs() == start
  _ = player.press("HHH")
  expect words_of(player.wait()).contains("The Cottage, with 3 helping hands")
  _ = player.press("Q")
  expect player.session.has_quit()
}

test "every capital does just what its small letter does, in play, after a win and at the notice" {
  letter = Char(u8(each(0..26)) + 'a')
  (opening, size) = each(("h", (80, 24)), ("hhh", (80, 24)), ("h", (50, 16)))
  outcomes = ["{letter}", "{letter}".upper_ascii()].map(typed => {
    var player = Player.of_whole_show()
    _ = player.press(opening)
    player.set_size(size)
    frame = player.press(typed)
    (frame.runs(), player.session.has_quit(), player.show)
  })

  expect outcomes[0] == outcomes[1]
}
