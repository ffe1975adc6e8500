// A player for the tests that run the view. Its Session needs no terminal.
import extra/term_ui as ui
import extra/tui { Frame }
import ./figures { Figure }
import ./keyboard { codes_for, key_for }
import ./picture { Medium }
import ./pose { Pose }
import ./show { Show }
import ./view

pub data Player {
  show: Show,
  session: ui.Session,
  size: (Int, Int),
  medium: Medium = :colors,
  is_unsaved: Bool = false,
}

pub fn Player.of(take show: Show, size: (Int, Int)) -> Player {
  Player { show, session: ui.Session.new(size), size }
}

pub fn Player.new(figure: Figure, size: (Int, Int) = (80, 24)) -> Player {
  Player.of(Show.new([figure]), size)
}

pub fn Player.of_whole_show(size: (Int, Int) = (80, 24)) -> Player {
  Player.of(Show.new(figures.all), size)
}

pub fn Player.press(edit self, keys: Str) -> Frame {
  @session.send_keys(codes_for(keys))
  @session.render((edit provider) => with ui.View = edit provider {
    view.draw(edit @show, @medium, @size, @is_unsaved)
  })
}

// Returns the words that are on the screen after these keys.
pub fn Player.play(edit self, keys: Str) -> Text { words_of(@press(keys)) }

pub type Choices = List<u8> where it.size <= 40

// Presses one of the keys that the view is listening for, other than those that quit.
pub fn Player.press_any(edit self, choice: u8) -> Frame {
  events = @session.active_events().filter(event => event is not :key(:char('q' | 'Q'), :plain))
  @session.send_event(events[choice % events.size])
  @press("")
}

pub fn Player.walk(edit self, at: Size, to: Pose) -> Frame {
  moves = pose.route(@show.puzzle().props[at].pose, to)
  @press("{at + 1}" + moves.map(move => key_for(move)).join(""))
}

// Lets time pass until the view has nothing more to show.
pub fn Player.wait(edit self) -> Frame {
  while @session.next_timeout() is some(wait) {
    @session.advance(wait)
    _ = @press("")
  }

  @press("")
}

// Lets this much time pass, and draws whenever the view has asked to.
pub fn Player.wait_for(edit self, time: Duration) -> Frame {
  var left = time
  while @session.next_timeout() is some(wait) and wait <= left {
    @session.advance(wait)
    left -= wait
    _ = @press("")
  }

  @session.advance(left)
  @press("")
}

// Nothing is drawn yet, so the next key or beat arrives together with the new size.
pub fn Player.set_size(edit self, size: (Int, Int)) {
  @size = size
  @session.resize(size)
}

pub fn Player.resize(edit self, size: (Int, Int)) -> Frame {
  @set_size(size)
  @press("")
}

// The number that's shown beside the selected prop.
pub fn Player.selected_number(self) -> Int { @show.puzzle().selected + 1 }

// Returns the frame's text on one line, with single spaces.
pub fn words_of(frame: Frame) -> Text { frame.text().words().list().join(" ") }
