// The reward for a win. The curtains open on the player's own arrangement, it takes its bows, and
// the house throws roses. The picture depends only on the time since the win.
import math { pi }
import vectors { Vec2, vec2 }
import extra/tui { Frame, Style }
import ./figures { Flourish }
import ./picture { Ink, Medium, Region }
import ./puzzle { Puzzle }
import ./stage

// The backstage view stays for a moment first, so that the player sees the move that won.
pub const starts = 800ms
pub const ends = 7s

const region = Region { center: vec2(0.0, -1.0), width: 52.0, height: 45.0 }
const floor_y = -19.0
const valance_y = 19.5
const trim_width = 1.1
const rose_count = 11

// Each shout has the second at which it comes, its side of the screen, and its percent of the way
// down.
const shouts: List<(F64, Int, Int, Text)> = [
  (2.4, -1, 30, "Bravo!"),
  (3.0, 1, 45, "Encore!"),
  (3.8, -1, 62, "Hooray!"),
  (4.4, 1, 20, "Bravo!"),
]

pub fn draw(edit frame: Frame, medium: Medium, puzzle: Puzzle, time: Duration) {
  seconds = time.float_seconds()
  opening = F64(stage.screen_width) / 2.0 * eased(progress(seconds, 1.1, 2.4))
  (degrees, lift) = posture(puzzle.figure.flourish, progress(seconds, 2.6, 6.2))
  shadows = puzzle.props.map(prop => prop.body().rocked(vec2(0.0, -12.0), degrees, lift).shadow())
  roses = List.filled_by(rose_count, index => rose_at(index, seconds)).filter_map(rose => rose)
  picture.paint(edit frame, medium, region, point => {
    if roses.any(rose => (point - rose).length() < 1.2) { return :rose }
    if roses.any(rose => is_on_stem(point - rose)) { return :stem }
    if drapery(point, opening) is some(ink) { return ink }
    if shadows.any(shadow => shadow.covers(point)) { :covered } else { :lit }
  })

  style = Style { color: Ink.trim.color, background: Ink.curtain_fold.color, bold: true }
  for (when, side, percent, words) in shouts {
    if seconds < when { continue }
    column = frame.columns / 2 + side * frame.columns * 2 / 5 - (words.size + 2) / 2
    frame.put(column, frame.rows * percent / 100, " {words} ", style)
  }
}

// Goes from 0 to 1 between two times.
fn progress(seconds: F64, from: F64, to: F64) -> F64 {
  ((seconds - from) / (to - from)).clamp(0.0, 1.0)
}

fn eased(part: F64) -> F64 { (1.0 - (part * pi).cos()) / 2.0 }

// Returns how many degrees the figure leans to the left and how high it jumps, partway through.
fn posture(flourish: Flourish, part: F64) -> (F64, F64) {
  match flourish {
    :bow => (22.0 * eased(4.0 * part), 0.0)
    :hop => (0.0, 4.0 * (5.0 * pi * part).sin().abs())
    :rock => (10.0 * (6.0 * pi * part).sin(), 0.0)
  }
}

// Returns none where the screen shows between the curtains, whose edges are at x = ±opening.
fn drapery(point: Vec2<F64>, opening: F64) -> Ink? {
  if point.y < floor_y { return :boards }
  if point.y > valance_y {
    return if point.y < valance_y + trim_width { :trim } else { :curtain_fold }
  }

  from_edge = point.x.abs() - opening
  if from_edge < 0.0 { return none }
  if from_edge < trim_width { return :trim }
  if (from_edge * 1.1).sin() > 0.4 { :curtain_fold } else { :curtain }
}

// Returns none until the rose is thrown. It then flies in an arc, and stays where it lands.
fn rose_at(index: Int, seconds: F64) -> Vec2<F64>? {
  thrown = 2.6 + 0.3 * F64(index)
  if seconds < thrown { return none }
  part = progress(seconds, thrown, thrown + 1.2)

  // Multiplying by 4 scatters the roses over the places along the floor, with one in each.
  place = index * 4 % rose_count - rose_count / 2
  landing = vec2(F64(place) * 6.0, floor_y - 1.0 - 1.5 * F64(index % 2))
  hand = vec2(if index % 2 == 0 { -40.0 } else { 40.0 }, -26.0)
  hand.mix(landing, part) + vec2(0.0, 110.0 * part * (1.0 - part))
}

fn is_on_stem(offset: Vec2<F64>) -> Bool {
  0.0 < offset.x < 4.0 and (offset.y + 0.3 * offset.x).abs() < 0.55
}
