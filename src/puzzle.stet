// One figure, and the player's attempt at it.
part puzzle_proofs

import ./figures { Figure }
import ./history { History, one_more }
import ./judge { Verdict }
import ./pose { Move, Pose }
import ./prop { Prop }
import ./silhouette
import ./solid
import ./stagehand

// Where the props wait at first, around the edge of the screen. Those that are one above another
// are at different distances, so that they can be told apart from overhead.
const wings: [Pose; figures.max_props] = [
  Pose { across: -16, up: 13 },
  Pose { across: 11, up: -14, nearness: 1 },
  Pose { across: 16, up: 14 },
  Pose { across: -17, up: -14, nearness: 2 },
  Pose { across: -18, up: 0, nearness: 1 },
  Pose { across: 18, up: 0, nearness: 2 },
  Pose { across: 0, up: 15 },
]

// A stride is this many moves.
const stride_length = 4

pub type Puzzle {
  pub readonly figure: Figure,
  pub readonly props: List<Prop>,
  pub readonly selected: Size = 0,
  pub readonly verdict: Verdict,
  pub readonly history: History,
}
  // The player always has the very props that the figure is made of.
  claim @props.size == @figure.marks.size and @selected < @props.size
  claim every at in 0..@props.size { identical(@props[at].solid, @figure.marks[at].solid) }

  // The verdict is always the one for the shadow that's on the screen now, so nothing else counts.
  claim @verdict
    == judge.compare(figure: silhouette.cast_by(@figure.marks), shadow: silhouette.cast_by(@props))

  // The props are where the latest step that stands left them.
  claim @history.poses().size == @props.size
  claim every at in 0..@props.size { @props[at].pose == @history.poses()[at] }

  // Nothing that the player does changes the figure.
  claim every method { identical(@figure, old @figure) }

  // Help can't be passed off as the player's own work. The count falls only when every prop goes
  // back to where it started.
  claim every method {
    @times_helped() >= (old self).times_helped() or @history.poses() == old @history.start
  }

  claim every method { @history.start == old @history.start }

pub fn Puzzle.new(figure: Figure) -> Puzzle {
  Puzzle.of(figure, History.new(wings[..figure.marks.size]), 0)
}

// Every arrangement is made and judged here. A method that changes one edits the history, and then
// calls this.
pub fn Puzzle.of(take figure: Figure, take steps: History, selected: Size) -> Puzzle {
  proved require steps.poses().size == figure.marks.size and selected < figure.marks.size

  poses = steps.poses()
  props = List.filled_by(poses.size, at => Prop { ..figure.marks[at], pose: poses[at] })
  verdict = judge.compare(silhouette.cast_by(figure.marks), silhouette.cast_by(props))
  Puzzle { figure, props, selected, verdict, history: steps }
}

pub fn Puzzle.is_won(self) -> Bool {
  // The other claims all go by this function, so it's tied to the rule that judge.compare proves.
  claim result
    == judge.compare(silhouette.cast_by(@figure.marks), silhouette.cast_by(@props)).is_win()

  @verdict.is_win()
}

pub fn Puzzle.times_helped(self) -> Size { @history.times_helped() }

// Does nothing if there's no such prop.
pub fn Puzzle.select(edit self, at: Size) {
  claim @selected == if at < @props.size { at } else { old @selected }
  claim identical(@props, old @props)

  if at < @props.size { @selected = at }
}

pub fn Puzzle.select_next(edit self) { @select((@selected + 1) % @props.size) }

pub fn Puzzle.select_previous(edit self) { @select((@selected - 1).floor_mod(@props.size)) }

// Moves the selected prop. Once the figure is made, the props stay as they are.
pub fn Puzzle.move(edit self, move: Move) {
  claim every at in 0..@props.size {
    @props[at].pose
      == if at == old @selected and not (old self).is_won() {
        (old @props)[at].pose.after(move)
      } else {
        (old @props)[at].pose
      }
  }

  claim @selected == old @selected
  claim if (old self).is_won() { identical(self, old self) }
  claim @is_at_most_a_step_on_from(old self) and @times_helped() == (old self).times_helped()

  if @is_won() { return }
  @history.add_move(@poses_with(@selected, @props[@selected].pose.after(move)), @selected)
  self = Puzzle.of(@figure, @history, @selected)
}

// Makes several moves as one step, and stops at one that wins.
pub fn Puzzle.stride(edit self, move: Move) {
  claim every at in 0..@props.size {
    (at == old @selected and not (old self).is_won()) or @props[at].pose == (old @props)[at].pose
  }

  claim @is_at_most_a_step_on_from(old self)

  // The moves go into a history of their own, which is then dropped for the one step.
  var moved = Puzzle { ..self, history: History.new(@history.poses()) }
  for _ in 0..stride_length {
    invariant moved.selected == @selected and identical(moved.figure, @figure)
    invariant if @is_won() { moved.is_won() }

    moved.move(move)
  }

  @history.add_move(moved.history.poses(), @selected)
  self = Puzzle { ..moved, history: @history }
}

// Puts one prop on a mark, and selects it.
pub fn Puzzle.ask_for_help(edit self) {
  claim every at in 0..@props.size { at == @selected or @props[at].pose == (old @props)[at].pose }
  claim if (old self).is_won() { identical(self, old self) }

  // The prop had no exact mark. Now it's on a mark of its own shape, which had no exact prop.
  claim if not (old self).is_won() {
    stagehand.has_no_exact_mark((old @props)[@selected], @figure.marks, old @props)
      and @figure.marks.has(@props[@selected])
      and stagehand.has_no_exact_prop(@props[@selected], @figure.marks, old @props)
      and @times_helped() == (old self).times_helped() + 1
  }

  // So asking again and again leads to a win.
  claim if not (old self).is_won() {
    stagehand.count_without_exact_prop(@figure.marks, @props)
      == stagehand.count_without_exact_prop(@figure.marks, old @props) - 1
  }

  // It doesn't spoil the player's work while there's a prop that needs it more.
  claim if not (old self).is_won() {
    any mark in 0..@figure.marks.size {
      @figure.marks[mark] == @props[@selected]
        and stagehand.spares_close_props(@figure.marks, old @props, @selected, mark)
    }
  }

  claim @is_at_most_a_step_on_from(old self)
  claim never panics except [one_more]
  claim terminates

  if @is_won() { return }
  placing = stagehand.choose(@figure.marks, @props, @selected)
    else panic("props that are all on marks have won")
  proof stagehand.placing_makes_an_exact_pair(
    @figure.marks,
    @props,
    placing.prop,
    @figure.marks[placing.mark],
  )
  proof solid.equal_solids_are_identical(
    @props[placing.prop].solid,
    @figure.marks[placing.mark].solid,
  )
  poses = @poses_with(placing.prop, @figure.marks[placing.mark].pose)
  @history.add_help(poses, @selected, placing.prop)
  self = Puzzle.of(@figure, @history, placing.prop)
}

pub fn Puzzle.restart(edit self) {
  claim @is_at_most_a_step_on_from(old self)

  @history.add_restart(@selected)
  self = Puzzle.of(@figure, @history, 0)
}

// Returns false if there's no step to take back.
pub fn Puzzle.undo(edit self) -> Bool {
  claim result == (old @history.latest > 0) and (result or identical(self, old self))
  claim @times_helped() >= (old self).times_helped()
  claim if result {
    @history.is_behind(old @history, 1)
      and @selected == @history.steps[@history.latest + 1].selected_before
  }

  selected = @history.undo() else return false
  self = Puzzle.of(@figure, @history, selected)
  true
}

// Returns false if there's no step to do again.
pub fn Puzzle.redo(edit self) -> Bool {
  claim result == (old @history.latest + 1 < @history.steps.size)
    and (result or identical(self, old self))
  claim if result {
    (old @history).is_behind(@history, 1)
      and @selected == @history.steps[@history.latest].selected_after
  }

  selected = @history.redo() else return false
  self = Puzzle.of(@figure, @history, selected)
  true
}

// Returns the props' poses, with one of them changed.
fn Puzzle.poses_with(self, at: Size, changed: Pose) -> List<Pose> {
  proved require at < @props.size

  var poses = copy @history.poses()
  poses[at] = changed
  poses
}

// If a pose or the count of helping hands has changed, that was one step. Otherwise there was none.
spec fn Puzzle.is_at_most_a_step_on_from(self, before: Puzzle) -> Bool {
  if @history.poses() == before.history.poses() and @times_helped() == before.times_helped() {
    @history == before.history
  } else {
    @history.is_a_step_on_from(before.history, before.selected, @selected)
  }
}
