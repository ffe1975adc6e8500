// What's kept of a game between runs, and the bytes that it's kept as.
import bytes { Bytes }
import crc
import ./figures { Figure }
import ./history { History }
import ./puzzle { Puzzle }
import ./show { Show }

// There's no verdict here, so a star can only come from a shadow.
pub data Attempt { history: History, selected: Size }
pub data SavedGame { attempts: List<Attempt>, current: Size }

SavedGame is Bytes { is_saved = true }

pub fn SavedGame.of(show: Show) -> SavedGame {
  attempts = show.puzzles.map(each => Attempt { history: each.history, selected: each.selected })
  SavedGame { attempts, current: show.current }
}

// Whether it has the right numbers of figures and props to be a game of these figures.
pub fn SavedGame.fits(self, bill: [Figure]) -> Bool {
  if @attempts.size != bill.size or @current >= bill.size { return false }
  for at, attempt in @attempts {
    count = bill[at].marks.size
    if attempt.history.start.size != count or attempt.selected >= count { return false }
  }

  true
}

pub fn SavedGame.resume(self, bill: [Figure]) -> Show {
  require @fits(bill)
  claim result.puzzles.size == bill.size and result.current == @current and result.applause == 0s
  claim every at in 0..bill.size {
    identical(result.puzzles[at].figure, bill[at])
      and result.puzzles[at].history == @attempts[at].history
      and result.puzzles[at].selected == @attempts[at].selected
  }

  puzzles = List.filled_by(
    bill.size,
    at => Puzzle.of(bill[at], @attempts[at].history, @attempts[at].selected),
  )
  Show.of(puzzles, @current)
}

pub proof fn nothing_is_left_out(show: Show, bill: [Figure]) {
  require bill.size == show.puzzles.size
  require every at in 0..bill.size { identical(show.puzzles[at].figure, bill[at]) }
  claim SavedGame.of(show).fits(bill)
  claim identical(SavedGame.of(show).resume(bill).puzzles, show.puzzles)
  claim SavedGame.of(show).resume(bill).current == show.current
}

// The bytes are this heading, a checksum of the game, and the game.
pub const heading = "Shadow Theater saved game\n"
const game_offset = heading.size + 4

pub fn encode(game: SavedGame) -> List<u8> {
  claim decode(result) == game

  encoded = bytes.encode(game)
  var contents = copy heading.bytes
  contents.put_be32(crc.crc32(0, encoded))
  contents + encoded
}

// Returns none if the bytes have been cut short or changed.
pub fn decode(contents: [u8]) -> SavedGame? {
  checksum = try contents.be32(heading.size)
  encoded = contents[game_offset..]
  if not contents.starts_with(heading) or checksum != crc.crc32(0, encoded) { return none }
  bytes.try_decode<SavedGame>(encoded)
}
