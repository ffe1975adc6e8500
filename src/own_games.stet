// The saved games that a running game may save over. Any other is a backup or another game's work.
import ./problem { Problem }
import ./saved_game { SavedGame }

pub type OwnGames {
  pub readonly last_seen: SavedGame?,  // What this game last read from the file, or wrote to it.
  maybe_written: SavedGame? = none,    // What a later save had, if that failed too late to be sure.
}

// The file is known to hold this game, or none, so no other is ours any longer.
pub fn OwnGames.only(take game: SavedGame?) -> OwnGames { OwnGames { last_seen: game } }

// Fails unless the game that was found in the file is ours. Finding it settles any doubt.
pub fn OwnGames.recognize(edit self, take found: SavedGame) {
  if found != @last_seen and found != @maybe_written { fail Problem.replaced }
  self = OwnGames.only(found)
}

// A save of this game failed, but may have replaced the file first.
pub fn OwnGames.add_maybe_written(edit self, take game: SavedGame) { @maybe_written = game }

pub spec fn OwnGames.has(self, game: SavedGame?) -> Bool {
  game == @last_seen or game == @maybe_written
}
