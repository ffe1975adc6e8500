// The combined shadow on the screen, sampled on a fixed grid. It doesn't record which prop cast
// what, and it's the same on every terminal.
import vectors { Vec2, vec2 }
import ./prop { Prop }
import ./stage

pub const samples_per_step = 2
pub const columns = stage.screen_width * samples_per_step
pub const rows = stage.screen_height * samples_per_step
pub const sample_count = columns * rows

// Whether each sample is in shadow, row by row from the top left.
pub type Silhouette = List<Bool> where it.size == sample_count

pub fn of(is_dark: fn(Vec2<F64>) -> Bool) -> Silhouette {
  List.filled_by(sample_count, at => is_dark(point_of(at)))
}

fn point_of(at: Int) -> Vec2<F64> {
  half_samples = vec2(F64(2 * (at % columns) + 1 - columns), F64(rows - 2 * (at / columns) - 1))
  half_samples / F64(2 * samples_per_step)
}

pub fn cast_by(props: [Prop]) -> Silhouette {
  claim never panics
  claim terminates

  // Every prop counts, and none affects another's shadow.
  claim every at in 0..sample_count { result[at] == props.any(prop => shades(prop, at)) }

  shadows = props.map(each => each.shadow())
  of(point => shadows.any(shadow => shadow.covers(point)))
}

pub spec fn shades(prop: Prop, at: Int) -> Bool { prop.shadow().covers(point_of(at)) }

// Returns the x of the shadow's left and right ends, or none if there's no shadow.
pub fn ends(shadow: Silhouette) -> (F64, F64)? {
  is_dark = List.filled_by(columns, x => shadow.chunks(columns).any(row => row[x]))
  left = try is_dark.find_where(it => it)
  right = try is_dark.find_last_where(it => it)
  (x_of(left), x_of(right + 1))
}

fn x_of(column: Int) -> F64 { F64(column - columns / 2) / F64(samples_per_step) }
