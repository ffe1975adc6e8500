// The steps that the player has taken at one figure, and how often they've been helped.
import bytes { Bytes }
import ./pose { Pose }

const max_steps = 500

pub data Step {
  poses: List<Pose>,  // Where it left the props.
  selected_before: Size,
  selected_after: Size,

  // How many requests had been made when the last restart up to here was asked for.
  requests_at_restart: Size,
}

pub type History {
  pub readonly start: List<Pose>,  // Where a restart puts the props.

  // The first can't be taken back, and only says where the second began. They're frozen because the
  // whole game is copied at each key.
  pub readonly steps: Frozen<List<Step>>,
  pub readonly latest: Size = 0,    // The steps after this one have been taken back.
  pub readonly requests: Size = 0,  // Every request for help, whether or not it stands.
}
  claim @latest < @steps.size <= 501
  claim every step in @steps.value {
    step.poses.size == @start.size
      and step.selected_before < @start.size
      and step.selected_after < @start.size
      and step.requests_at_restart <= @requests
  }

  // Only a step that puts every prop back at the start wipes out any requests.
  claim every at in 1..@steps.size {
    @steps[at].requests_at_restart == @steps[at - 1].requests_at_restart
      or (@steps[at].requests_at_restart > @steps[at - 1].requests_at_restart
        and @steps[at].poses == @start)
  }

pub History is Bytes

pub fn History.new(start: [Pose]) -> History {
  require not start.is_empty()

  first = Step { poses: start, selected_before: 0, selected_after: 0, requests_at_restart: 0 }
  History { start, steps: Frozen.of([first]) }
}

pub fn History.poses(self) -> [Pose] { @steps[@latest].poses }

pub fn History.times_helped(self) -> Size { @requests - @steps[@latest].requests_at_restart }

pub fn History.add_move(edit self, poses: [Pose], selected: Size) {
  proved require poses.size == @start.size and selected < poses.size
  claim @poses() == poses and @times_helped() == (old self).times_helped()
  claim if poses == (old self).poses() {
    self == old self
  } else {
    @is_a_step_on_from(old self, selected, selected)
  }

  if poses == @poses() { return }
  @add(Step { ..@steps[@latest], poses, selected_before: selected, selected_after: selected })
}

pub fn History.add_help(edit self, poses: [Pose], selected_before: Size, selected_after: Size) {
  proved require poses.size == @start.size
  proved require selected_before < poses.size and selected_after < poses.size
  claim @poses() == poses and @times_helped() == (old self).times_helped() + 1
  claim @is_a_step_on_from(old self, selected_before, selected_after)

  @requests = one_more(@requests)
  @add(Step { ..@steps[@latest], poses, selected_before, selected_after })
}

// This is apart so that help's claim can allow for this overflow, and for no other panic.
pub fn one_more(count: Size) -> Size { count + 1 }

pub fn History.add_restart(edit self, selected_before: Size) {
  proved require selected_before < @start.size
  claim @poses() == @start and @times_helped() == 0
  claim if (old self).poses() == @start and (old self).times_helped() == 0 {
    self == old self
  } else {
    @is_a_step_on_from(old self, selected_before, 0)
  }

  if @poses() == @start and @times_helped() == 0 { return }
  @add(Step { poses: @start, selected_before, selected_after: 0, requests_at_restart: @requests })
}

fn History.add(edit self, take step: Step) {
  proved require step.poses.size == @start.size
  proved require step.selected_before < @start.size and step.selected_after < @start.size
  proved require step.requests_at_restart == @steps[@latest].requests_at_restart
    or (step.requests_at_restart == @requests and step.poses == @start)

  oldest = if @latest == max_steps { 1 } else { 0 }
  var steps = copy @steps[oldest..@latest + 1]
  steps.push(step)
  @latest = steps.size - 1
  @steps = Frozen.of(steps)
}

// Returns the prop to select, or none if there's no step to take back.
pub fn History.undo(edit self) -> Size? {
  claim @is_behind(old self, Int(result is not none))
  claim if old @latest > 0 { result == @steps[old @latest].selected_before } else { result is none }

  if @latest == 0 { return none }
  @latest -= 1
  @steps[@latest + 1].selected_before
}

// Returns the prop to select, or none if there's no step to do again.
pub fn History.redo(edit self) -> Size? {
  claim (old self).is_behind(self, Int(result is not none))
  claim result == @steps.get(old @latest + 1)?.selected_after

  if @latest == @steps.size - 1 { return none }
  @latest += 1
  @steps[@latest].selected_after
}

// There's one new step, and none to redo. Those that stood `before` are behind it, up to 500 in
// all.
pub spec fn History.is_a_step_on_from(
  self,
  before: History,
  selected_before: Int,
  selected_after: Int,
) -> Bool {
  @latest == min(before.latest + 1, 500)
    and @steps.size == @latest + 1
    and @steps[@latest].selected_before == selected_before
    and @steps[@latest].selected_after == selected_after
    and every back in 0..@latest {
      @steps[@latest - 1 - back] == before.steps[before.latest - back]
    }
}

// It's the same as `other`, but for having taken back `count` more steps.
pub spec fn History.is_behind(self, other: History, count: Int) -> Bool {
  @latest == other.latest - count
    and @steps == other.steps
    and @requests == other.requests
    and @start == other.start
}
