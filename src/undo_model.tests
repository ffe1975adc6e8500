// Compares the show with a plain model of its steps. The model keeps whole arrangements, and the
// time of every request and restart.
import ./figures
import ./pose { Move }
import ./prop { Prop }
import ./saved_game { SavedGame }
import ./show { Show }

type Action = move(Move) | stride(Move) | help | restart | undo | redo | next_prop | next_figure
type Actions = List<Action> where it.size <= 30

fn act(edit show: Show, action: Action) {
  match action {
    :restart => show.restart_figure()
    :undo => show.undo()
    :redo => show.redo()
    :next_figure => show.next_figure()
    _ if show.puzzle().is_won() => {}
    :move(move) => show.edit_puzzle((edit puzzle) => puzzle.move(move))
    :stride(move) => show.edit_puzzle((edit puzzle) => puzzle.stride(move))
    :help => show.edit_puzzle((edit puzzle) => puzzle.ask_for_help())
    :next_prop => show.edit_puzzle((edit puzzle) => puzzle.select_next())
  }
}

type Scene { props: List<Prop>, selected: Size }
type Step { before: Scene, after: Scene, is_restart: Bool, time: Int }
type Model { standing: List<Step> = [], taken_back: List<Step> = [], requests: List<Int> = [] }

fn scene_of(show: Show, figure: Size) -> Scene {
  Scene { props: show.puzzles[figure].props, selected: show.puzzles[figure].selected }
}

fn Model.helping_hands(self) -> Int {
  since = @standing.last_where(step => step.is_restart)?.time else -1
  @requests.count(time => time > since)
}

test "steps and helping hands match the model" (is_nearly_won: Bool, actions: Actions) {
  var show = Show.new([figures.cottage, figures.fish]), models = [Model {}, Model {}]
  opening: List<Action> = if is_nearly_won { [:help, :help] } else { [] }
  for time, action in opening + actions {
    figure = show.current
    (before, other) = (scene_of(show, figure), copy show.puzzles[1 - figure])
    edit model = models[figure]
    hands_before = model.helping_hands()
    is_request = action is :help and not show.puzzle().is_won()

    act(edit show, action)
    after = scene_of(show, figure)
    if action is :undo {
      expect after == (model.standing.last()?.before else before)
      if model.standing.pop() is some(step) { model.taken_back.push(step) }
    } else if action is :redo {
      expect after == (model.taken_back.last()?.after else before)
      if model.taken_back.pop() is some(step) { model.standing.push(step) }
    } else if after.props != before.props
        or is_request
        or (action is :restart and hands_before > 0) {
      model.standing.push(Step { before, after, is_restart: action is :restart, time })
      model.taken_back.clear()
      if is_request { model.requests.push(time) }
    }

    expect show.puzzles[figure].times_helped() == model.helping_hands()
    expect show.puzzles[1 - figure] == other
  }
}

test "saving and resuming after every action makes no difference" (actions: Actions) {
  bill = [figures.cottage, figures.fish]
  var stayed = Show.new(bill), came_back = Show.new(bill)
  for action in actions {
    act(edit stayed, action)
    act(edit came_back, action)
    contents = saved_game.encode(SavedGame.of(came_back))
    came_back = saved_game.decode(contents)?.resume(bill) else panic("it didn't read back")
    expect came_back == stayed
  }
}
