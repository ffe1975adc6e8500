// What h does, as a player sees it.
import ./figures
import ./player { Player, words_of }

test "h places the selected prop, and leaves the others" {
  var player = Player.new(figures.cottage)
  start = copy player.show.puzzle().props
  _ = player.press("2h")
  expect player.show.puzzle().props == [start[0], figures.cottage.marks[1], start[2]]
}

test "h passes over a block that's one step off, and places the roof" {
  var player = Player.of_whole_show(), expected = copy figures.cottage.marks
  expected[0].pose.across -= 1
  expect player.play("h←h").contains("uncovered 8% ██ spill 10%") and player.selected_number() == 2
  expect player.show.puzzle().props[..2] == expected[..2]
  expect player.play("u").contains("uncovered 43% ██ spill 31%") and player.selected_number() == 1
  _ = player.play("hh")
  expect words_of(player.wait_for(1s)).contains("with 4 helping hands")
  expect player.show.puzzle().props == expected
}

test "a prop's shadow decides whether it's close, however it was moved" {
  (keys, placed, uncovered, spill, shown) = each(
    ("3h←←↑↑h", 1, 37, 24, "near 4/8"),
    ("3h←←←h", 3, 81, 49, "turn 90°"),
    ("3hzh", 1, 36, 22, "near 4/8"),
    ("hhzh", 2, 5, 7, "turn 0°"),
    ("h+h", 2, 5, 17, "near 2/8"),
    ("h+++h", 1, 42, 28, "near 4/8"),
  )

  var player = Player.of_whole_show()
  _ = player.play(keys.trim_suffix("h"))
  var expected = copy player.show.puzzle().props
  expected[placed - 1] = figures.cottage.marks[placed - 1]
  words = player.play("h")
  expect words.contains("uncovered {uncovered}% ██ spill {spill}%") and words.contains(shown)
  expect player.selected_number() == placed and player.show.puzzle().props == expected
}

test "h doesn't put an ear on a mark that its twin is close to, though that's the nearer" {
  var player = Player.of_whole_show()
  words = player.play("nn3h⇐←←←zz4h")
  expect words.contains("uncovered 82% ██ spill 38%") and words.contains("turn 345°")
  expect player.selected_number() == 4 and player.show.puzzle().props[3] == figures.cat.marks[3]
}

test "of two ears close to one mark, one that's exactly on it keeps it, or else the later one" {
  (keys, placed, uncovered, spill) = each(("h", 4, 84, 38), ("3h", 3, 84, 39), ("3→h", 4, 83, 38))
  var player = Player.of_whole_show()
  words = player.play("nn3h←4h⇒⇒→xx" + keys)
  expect words.contains("uncovered {uncovered}% ██ spill {spill}%") and words.contains("turn 15°")
  expect player.selected_number() == placed
  expect player.show.puzzle().props[placed - 1] == figures.cat.marks[2]
}

test "when every prop is close and the shadow doesn't win, h still leads to a win" {
  var player = Player.of_whole_show()
  expect not player.play("1h←←2h→→↑↑3h").contains("Bravo!")
  expect not player.play("h").contains("Bravo!") and player.selected_number() == 1
  expect player.play("h").contains("Bravo!") and player.selected_number() == 2
  expect words_of(player.wait_for(1s)).contains("with 5 helping hands")
}
