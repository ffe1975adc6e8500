import system { FakeDisk, FakeLog }
import unix { FakeProcess }
import ./show { Show }

with Fs, Disk, FileInfo, FileControl = FakeDisk.new(),
  Log = FakeLog.new(),
  Process = FakeProcess.new()

// Games are told apart here by the figure that's on the stage.
fn game_at(current: Size) -> SavedGame {
  SavedGame { ..SavedGame.of(Show.new(figures.all)), current }
}

fn game_in(path: Path) -> SavedGame? {
  var file = SaveFile.new(path)
  file.open()
}

fn keep(path: Path, game: SavedGame) {
  var file = SaveFile.new(path)
  file.save(game)
}

test "there's no game until one is saved, however long the file's name is" {
  path = system.any_path("a".repeat(each(1, 240, 241, 255)))
  expect game_in(path) is none and not io.exists(path)
  keep(path, game_at(1))
  expect game_in(path) == game_at(1)
}

// A game from another build is only kept out if it locks the same name.
test "the lock file has the saved file's name up to 240 bytes, and then that name's checksum" {
  (size, lock) = each((240, "a".repeat(240) + ".in-use"), (241, "3357857318.in-use"))
  _ = game_in(system.any_path("a".repeat(size)))
  expect io.list_names(".") == [lock]
}

test "a file that can't be opened is neither changed nor saved over" {
  whole = saved_game.encode(game_at(1))
  var flipped = copy whole
  flipped[whole.size / 2] ^= 1
  cases: List<(List<u8>, Problem)> = [
    (copy whole[..whole.size / 2], :damaged),
    (flipped, :damaged),
    (saved_game.encode(game_at(6)), :damaged),
    ([], :not_a_game),
    (copy "hello".bytes, :not_a_game),
  ]
  (contents, problem) = cases[each(0..cases.size)]
  io.save("a", contents)
  expect game_in("a") fails refusal and refusal == problem
  expect io.list_names(".") == ["a"]
  expect keep("a", game_at(2)) fails _
  expect io.read("a") == contents
}

test "a file that's unreadable or has no folder isn't taken for a new game" {
  keep("a", game_at(1))
  Fs.denied = ["a"]
  expect game_in("a") fails :unreadable(:denied)
  io.make_folders("d")
  expect game_in("d") fails :unreadable(:is_folder)
  expect game_in("nowhere/a") fails :no_folder
}

test "a file is in use by any of its names, before and after it's saved, and no other file is" {
  io.make_folders("d")
  file_details.make_symlink("d/a", "link")
  var file = SaveFile.new("d/a")
  _ = file.open()
  if each(false, true) { file.save(game_at(1)) }
  expect game_in("d/a") fails :in_use
  expect game_in("d/../d/a") fails :in_use
  expect game_in("link") fails :in_use
  expect game_in("d/b") is none and game_in("a") is none
}

test "a game whose folder was replaced doesn't save over the game that's there now" {
  io.make_folders("d")
  var first = SaveFile.new("d/a"), second = SaveFile.new("d/a")
  first.save(game_at(1))
  io.rename("d", "away")
  io.make_folders("d")
  second.save(game_at(2))
  expect first.save(game_at(3)) fails :in_use
  expect load("d/a") == game_at(2)
}

test "a game opens where no lock can be made, and saves once one can" {
  io.save("a", saved_game.encode(game_at(1)))
  Fs.denied = ["a.in-use"]
  var file = SaveFile.new("a")
  expect file.open() == game_at(1)
  expect file.save(game_at(2)) fails :unwritable(:denied)
  Fs.denied = []
  file.save(game_at(2))
  expect game_in("a") fails :in_use
}

test "a power cut during a save leaves the old game or the new one" {
  var file = SaveFile.new("a"), is_saved = true
  file.save(game_at(1))
  Disk.power_loss_after = each(0..10)
  file.save(game_at(2)) catch _ { is_saved = false }
  _ = take file
  Disk.restart(each(0..10))
  found = game_in("a")
  expect found == game_at(2) or (found == game_at(1) and not is_saved)
}

test "a link into a missing folder, as on a disk that isn't plugged in, is refused" {
  io.make_folders("d")
  file_details.make_symlink("d/a", "link")
  io.remove("d")
  expect game_in("link") fails :no_folder
}

type Mishap = nothing | no_file | no_folder | no_outer_folder | folder_mode(Int) | not_a_game

fn befall(mishap: Mishap) {
  match mishap {
    :nothing => {}
    :no_file => io.remove("d/e/a")
    :no_folder => io.remove_tree("d/e")
    :no_outer_folder => io.remove_tree("d")
    :folder_mode(mode) => file_details.chmod("d/e", mode)
    :not_a_game => io.save("d/e/a", "hello")
  }
}

// Opens the game and saves another, and returns what goes wrong with each.
fn problems_of(path: Path, mishap: Mishap, is_during_play: Bool) -> (Problem?, Problem?) {
  io.make_folders("d/e")
  keep("d/e/a", game_at(1))
  var file = SaveFile.new(path), in_opening: Problem? = none, in_saving: Problem? = none
  if not is_during_play { befall(mishap) }
  _ = file.open() catch problem { in_opening = problem }
  if is_during_play { befall(mishap) }
  file.save(game_at(2)) catch problem { in_saving = problem }

  if mishap is :folder_mode(_) { file_details.chmod("d/e", 0o755) }
  io.remove_tree("d")
  (in_opening, in_saving)
}

test "whatever befalls a file, before or during play, a link to it has the same problems" {
  mishap: Mishap = each(
    :nothing,
    :no_file,
    :no_folder,
    :no_outer_folder,
    :folder_mode(0o555),
    :folder_mode(0),
    :not_a_game,
  )
  (link, is_during_play): (Path, Bool) = (each("full", "relative", "second"), each(false, true))
  io.make_folders("d/e")
  file_details.make_symlink("/here/d/e/a", "full")
  file_details.make_symlink("d/e/a", "relative")
  file_details.make_symlink("relative", "second")
  expect problems_of(link, mishap, is_during_play) == problems_of("d/e/a", mishap, is_during_play)
}

test "a stranger's link in a shared folder is denied, and no folder is said to be missing" {
  io.make_folders("d")
  file_details.make_symlink("/here/a", "d/link")
  file_details.set_metadata(io.Folder.open_to_edit("d"), "link", user: 2000)
  file_details.chmod("d", 0o1777)
  expect game_in("d/link") fails :unreadable(:denied)
}

type Player = Int where 0 <= it <= 1
type Game = Int where 0 <= it <= 2
type Event = start(Player) | save(Player, Game) | put_there(Game) | remove_file | remove_lock
type Events = List<Event> where it.size <= 20

test "a save replaces nothing but the game that its player last read or wrote" (events: Events) {
  set_time_limit(120s)
  run_as_written()
  var players = [SaveFile.new("a"), SaveFile.new("a")]
  var last_seen: [Game?; 2] = [none, none], in_file: Game? = none, lock_holder: Player? = none
  for event in events {
    match event {
      :start(player) => {
        players[player] = SaveFile.new("a")
        last_seen[player] = none
        if lock_holder == 1 - player {
          expect players[player].open() fails :in_use
        } else {
          expect players[player].open() == in_file.map(game => game_at(game))
          (last_seen[player], lock_holder) = (in_file, player)
        }
      }
      :save(player, game) => if lock_holder == 1 - player {
        expect players[player].save(game_at(game)) fails :in_use
      } else if in_file is not none and in_file != last_seen[player] {
        expect players[player].save(game_at(game)) fails problem
          and "{problem}" == "was changed by something else"
        lock_holder = player
      } else {
        players[player].save(game_at(game))
        (in_file, last_seen[player], lock_holder) = (game, game, player)
      }
      :put_there(game) => {
        io.save("a", saved_game.encode(game_at(game)))
        in_file = game
      }
      :remove_file => {
        io.remove("a")
        in_file = none
      }
      :remove_lock => {
        io.remove("a.in-use")
        lock_holder = none
      }
    }

    expect load("a") == in_file.map(game => game_at(game))
  }
}

test "wherever saves fail, a later one doesn't take what they left for another's game" {
  var file = SaveFile.new("a")
  file.save(game_at(0))
  for game in [1, 2] {
    Fs.failing_changes = [each(0..8)]
    file.save(game_at(game)) catch _ {}
  }

  Fs.failing_changes = []
  file.save(game_at(3))
  expect load("a") == game_at(3)
}

test "a save that didn't reach the file doesn't make that game its own" {
  var file = SaveFile.new("a")
  file.save(game_at(0))
  room = replace(edit Fs.free_bytes, 0)
  expect file.save(game_at(1)) fails :unwritable(:full)
  Fs.free_bytes = room
  io.save("a", saved_game.encode(game_at(1)))
  expect file.save(game_at(2)) fails :replaced
}

test "a backup of this very game, from any earlier save, is spared too" {
  var file = SaveFile.new("a")
  for game in 0..3 { file.save(game_at(game)) }
  backup = game_at(each(0, 1))
  io.save("a", saved_game.encode(backup))
  expect file.save(game_at(3)) fails :replaced
  expect load("a") == backup
}
