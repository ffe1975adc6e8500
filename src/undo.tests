// What u and y do, as a player sees it.
import ./player { Player, words_of }

test "u takes a step back and y does it again, each with its selection" {
  var player = Player.of_whole_show()
  expect player.press("3zz1u").text().contains("turn 15°") and player.selected_number() == 3
  first = player.press("U")
  expect first.text().contains("turn 0°") and player.press("u").runs() == first.runs()
  expect player.press("2Y").text().contains("turn 15°") and player.selected_number() == 3
  last = player.press("c")
  expect last.text().contains("turn 15°") and last.text().contains("swivel 30°")
  expect player.press("y").runs() == last.runs()
}

test "a stride is one step, and a key that changes nothing is none" {
  var player = Player.of_whole_show()
  start = player.press("")
  expect player.press("⇐⇐⇐←").text().contains("spill 42%")
  expect player.press("u").text().contains("spill 50%")
  expect player.press("u").runs() == start.runs() and start.text().contains("spill 56%")
  expect player.press("ry").text().contains("spill 50%")
}

test "an r that isn't a step still selects the first prop, and leaves a step to do again" {
  var player = Player.of_whole_show()
  start = player.press("").runs()
  expect player.press("3zu2r").runs() == start and player.selected_number() == 1
  expect player.play("y").contains("turn 15°") and player.selected_number() == 3
}

test "after a win, selecting, moving and asking for help are no steps" {
  var player = Player.of_whole_show()
  noted = player.press("hh")
  _ = player.press("h1\t←⇒zh")
  expect words_of(player.wait_for(1s)).contains("with 3 helping hands")
  expect player.press("u").runs() == noted.runs()
  expect words_of(noted).contains("uncovered 5% ██ spill 7%")
}

test "taking back a win gives up the star, and regaining it starts the curtain call afresh" {
  var player = Player.of_whole_show()
  won = player.press("hhh").runs()
  later = player.wait_for(2s).runs()
  expect player.press("y").runs() == later

  words = player.play("u")
  expect words.starts_with("☆☆☆☆☆☆") and words.contains("uncovered 5% ██ spill 7%")
  expect player.selected_number() == 2 and player.session.next_timeout() is none
  for typed in ["y", "ru"] {
    expect player.press(typed).runs() == won and player.wait_for(2s).runs() == later
  }

  expect player.play("").contains("with 3 helping hands")
  _ = player.press("uh")
  expect words_of(player.wait_for(1s)).contains("with 4 helping hands")
}

test "the helping hands are the requests since the last r that stands" {
  var player = Player.of_whole_show()
  _ = player.press("hhhrhuu")
  expect words_of(player.wait_for(1s)).contains("The Cottage, with 4 helping hands")
  expect player.play("yy").contains("uncovered 42% ██ spill 28%")
  _ = player.press("hh")
  expect words_of(player.wait_for(1s)).contains("The Cottage, with 3 helping hands")
}
