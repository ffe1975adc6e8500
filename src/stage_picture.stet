// The stage from overhead, with the lamp at the bottom and the screen along the top. A point's y
// here is its distance from the lamp.
import vectors { Vec2, vec2 }
import extra/tui { Frame, Style }
import ./figures { max_props }
import ./picture { Ink, Medium, Region }
import ./pose
import ./prop { Body }
import ./puzzle { Puzzle }
import ./silhouette
import ./stage { screen_distance }

const region = Region { center: vec2(0.0, 30.0), width: 53.0, height: 66.0 }
const lamp_radius = 2.4
const screen_thickness = 2.0
const prop_inks: [Ink; max_props] = [:prop_1, :prop_2, :prop_3, :prop_4, :prop_5, :prop_6, :prop_7]

pub fn draw(edit frame: Frame, medium: Medium, puzzle: Puzzle) {
  pixel = region.pixel_size(frame)
  selected = puzzle.props[puzzle.selected]
  shadow_ends = silhouette.ends(silhouette.cast_by([selected]))
  selected_distance = selected.body().center.z

  // A higher prop hides a lower one, but nothing hides the selected one.
  var layers =
    List.filled_by(puzzle.props.size, at => (puzzle.props[at].body(), ink_of(puzzle, at)))
  layers.sort_by(((body, ink)) => (ink != :selected_prop, -body.center.y))
  picture.paint(edit frame, medium, region, point => {
    if layers.first_where(((body, _)) => is_in_pixel(body, point, pixel)) is some((_, ink)) {
      return ink
    }

    is_shaded = point.y > selected_distance
      and shadow_ends is some((left, right))
      and left <= landing(point) <= right
    scenery(point, is_shaded)
  })

  list_props(edit frame, puzzle)
  describe_pose(edit frame, selected.pose)
}

fn ink_of(puzzle: Puzzle, at: Size) -> Ink {
  if at == puzzle.selected { :selected_prop } else { prop_inks[at] }
}

// A sail is thinner than a pixel, so this looks at several points in each.
fn is_in_pixel(body: Body, center: Vec2<F64>, size: F64) -> Bool {
  offsets = [0.0, -size / 3.0, size / 3.0]
  offsets.any(x => offsets.any(y => body.is_over(center + vec2(x, y))))
}

// Returns the x at which the light that passes this point reaches the screen.
fn landing(point: Vec2<F64>) -> F64 { point.x * screen_distance / min(point.y, screen_distance) }

fn scenery(point: Vec2<F64>, is_shaded: Bool) -> Ink {
  if point.length() <= lamp_radius { return :lamp }
  is_in_beam = 0.0 < point.y <= screen_distance + screen_thickness
    and stage.is_on_screen(vec2(landing(point), 0.0))
  if not is_in_beam { return :dark }
  if point.y > screen_distance {
    return if is_shaded { :screen_shade } else { :lit }
  }

  if is_shaded { :beam_shade } else { :beam }
}

// The beam is narrow near the lamp, which leaves the bottom corners free for words.
fn list_props(edit frame: Frame, puzzle: Puzzle) {
  for at, prop in puzzle.props {
    style = Style { ..text_style(ink_of(puzzle, at)), reverse: at == puzzle.selected }
    frame.put(1, frame.rows - puzzle.props.size + at, "{at + 1} {prop.solid.title()}", style)
  }
}

fn describe_pose(edit frame: Frame, at: pose.Pose) {
  lines = [
    "near {at.nearness}/{pose.max_nearness}",
    "turn {at.turn_degrees()}°",
    "swivel {at.swivel_degrees()}°",
  ]
  for index, line in lines {
    frame.put(frame.columns - 12, frame.rows - lines.size + index, line, text_style(:selected_prop))
  }
}

fn text_style(ink: Ink) -> Style { Style { color: ink.color, background: Ink.dark.color } }
