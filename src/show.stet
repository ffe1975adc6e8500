// The whole evening: every figure, and which of them is on the stage.
import ./figures { Figure }
import ./puzzle { Puzzle }

// Each figure keeps its arrangement while another is on the stage.
pub type Show {
  pub readonly puzzles: List<Puzzle>,
  pub readonly current: Size = 0,
  pub readonly applause: Duration = 0s,  // How far this figure's curtain call has got.
}
  claim @current < @puzzles.size

  // A curtain call is only ever for a figure that's been made.
  claim @applause == 0s or @puzzles[@current].is_won()

pub fn Show.new(bill: [Figure]) -> Show {
  require not bill.is_empty()

  Show { puzzles: bill.map(figure => Puzzle.new(figure)) }
}

pub fn Show.of(take puzzles: List<Puzzle>, current: Size) -> Show {
  proved require current < puzzles.size

  Show { puzzles, current }
}

pub fn Show.puzzle(self) -> read Puzzle { @puzzles[@current] }

pub fn Show.edit_puzzle(edit self, change: fn(edit Puzzle)) {
  proved require not @puzzle().is_won()
  claim @current == old @current and @keeps_the_others_of(old self)

  change(edit @puzzles[@current])
}

pub fn Show.is_complete(self) -> Bool { @puzzles.all(each => each.is_won()) }

pub fn Show.applaud(edit self, time: Duration) {
  proved require @puzzle().is_won()

  @applause += time
}

pub fn Show.restart_figure(edit self) {
  claim @current == old @current and @keeps_the_others_of(old self)

  @puzzles[@current].restart()
  @applause = 0s
}

pub fn Show.undo(edit self) {
  claim @current == old @current and @keeps_the_others_of(old self)

  if @puzzles[@current].undo() { @applause = 0s }
}

pub fn Show.redo(edit self) {
  claim @current == old @current and @keeps_the_others_of(old self)

  if @puzzles[@current].redo() { @applause = 0s }
}

pub fn Show.next_figure(edit self) { @skip(1) }

pub fn Show.previous_figure(edit self) { @skip(-1) }

fn Show.skip(edit self, figures_ahead: Int) {
  claim identical(@puzzles, old @puzzles) and @applause == 0s

  @current = (@current + figures_ahead).floor_mod(@puzzles.size)
  @applause = 0s
}

// Goes on to the next figure that hasn't been made, or just the next one if they all have.
pub fn Show.go_on(edit self) {
  claim terminates
  claim identical(@puzzles, old @puzzles)
  claim if @puzzle().is_won() {
    every each in @puzzles { each.is_won() }
  }

  spec unmade = @puzzles.find_where(each => not each.is_won()) else 0
  @next_figure()
  while @puzzle().is_won() and not @is_complete() {
    invariant identical(@puzzles, old @puzzles)
    decreases if @current <= unmade { unmade - @current } else { unmade + @puzzles.size - @current }

    @next_figure()
  }
}

// Every figure is as it was `before`, apart from the one that was on the stage then.
pub spec fn Show.keeps_the_others_of(self, before: Show) -> Bool {
  @puzzles.size == before.puzzles.size and every at in 0..before.puzzles.size {
    at == before.current or identical(@puzzles[at], before.puzzles[at])
  }
}
