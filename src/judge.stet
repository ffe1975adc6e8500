// How close a shadow is to a figure, and whether that's close enough.
import ./silhouette { Silhouette, columns, rows, sample_count }

// This much of the figure's area may be uncovered, and as much again may spill.
pub const tolerance_percent = 10

// A tail or a mast is too small to show in the areas. So each shape also has to come within this
// many samples of every part of the other, both across and up.
const slack = 2 * silhouette.samples_per_step

// The areas are counts of samples.
pub data Verdict {
  figure_area: Size,
  uncovered: Size,
  spilled: Size,
  misses_a_part: Bool,
  has_a_stray_part: Bool,
}

// Whether this much may be uncovered, or may spill.
pub fn Verdict.is_small(self, amount: Size) -> Bool {
  amount * 100 <= @figure_area * tolerance_percent
}

pub fn Verdict.is_close_in_area(self) -> Bool { @is_small(@uncovered) and @is_small(@spilled) }

pub fn Verdict.is_win(self) -> Bool {
  @is_close_in_area() and not @misses_a_part and not @has_a_stray_part
}

// Rounds up, so that it shows more than `tolerance_percent` just when the area is too large.
pub fn Verdict.percent_of_figure(self, amount: Size) -> Int {
  require @figure_area > 0
  claim (result - 1) * @figure_area < amount * 100 <= result * @figure_area
  claim (result <= tolerance_percent) == (amount * 100 <= @figure_area * tolerance_percent)

  (amount * 100).ceil_div(@figure_area)
}

pub fn compare(figure: Silhouette, shadow: Silhouette) -> Verdict {
  // This is the whole rule for a win.
  claim result.is_win()
    == (is_mostly_under(figure, shadow, area(figure))
      and is_mostly_under(shadow, figure, area(figure))
      and is_all_near(figure, shadow)
      and is_all_near(shadow, figure))

  // The meters and the advice go by these, so each has to be the right way round.
  claim result.figure_area == area(figure)
  claim result.uncovered == exposed(figure, shadow) and result.spilled == exposed(shadow, figure)
  claim result.misses_a_part == not is_all_near(figure, shadow)
  claim result.has_a_stray_part == not is_all_near(shadow, figure)

  // Neither a blob nor a speck can win, and a perfect match always does.
  claim if result.is_win() { 9 * area(figure) <= 10 * area(shadow) <= 11 * area(figure) }
  claim if shadow == figure { result.is_win() }

  proof areas_differ_by_what_is_exposed(figure, shadow, sample_count)
  Verdict {
    figure_area: figure.count(is_dark => is_dark),
    uncovered: area_outside(figure, shadow),
    spilled: area_outside(shadow, figure),
    misses_a_part: strays_from(figure, shadow),
    has_a_stray_part: strays_from(shadow, figure),
  }
}

// Whether every part of each shape is as near to the other as a win needs, whatever their areas.
pub fn are_near(a: Silhouette, b: Silhouette) -> Bool {
  claim result == (is_all_near(a, b) and is_all_near(b, a))

  not strays_from(a, b) and not strays_from(b, a)
}

fn area_outside(shape: Silhouette, other: Silhouette) -> Size {
  claim result == exposed(shape, other)

  var total: Size = 0
  for at in 0..sample_count {
    if shape[at] and not other[at] { total += 1 }
  }

  total
}

fn strays_from(shape: Silhouette, other: Silhouette) -> Bool {
  claim result == not is_all_near(shape, other)

  for at in 0..sample_count {
    if shape[at] and not other[at] and not comes_near(other, at) { return true }
  }

  false
}

fn comes_near(shape: Silhouette, at: Size) -> Bool {
  require at < sample_count
  claim result == is_near(shape, at)

  (x, y) = (at % columns, at / columns)
  for row in max(y - slack, 0)..min(y + slack + 1, rows) {
    for column in max(x - slack, 0)..min(x + slack + 1, columns) {
      if shape[row * columns + column] { return true }
    }
  }

  false
}

// The claims' own words. They spell out the limits, so that a slip in a constant above is caught.

spec fn area(shape: Silhouette) -> Int { shape.count(is_dark => is_dark) }

spec fn exposed(shape: Silhouette, other: Silhouette) -> Int {
  range_list(0, sample_count).count(i => shape[i] and not other[i])
}

spec fn is_mostly_under(shape: Silhouette, other: Silhouette, figure_area: Int) -> Bool {
  10 * exposed(shape, other) <= figure_area
}

spec fn is_near(shape: Silhouette, at: Int) -> Bool {
  any i in 0..sample_count {
    shape[i] and (i % columns - at % columns).abs() <= 4 and (i / columns - at / columns).abs() <= 4
  }
}

pub spec fn is_all_near(shape: Silhouette, other: Silhouette) -> Bool {
  every at in 0..sample_count {
    if shape[at] { is_near(other, at) }
  }
}

proof fn areas_differ_by_what_is_exposed(a: Silhouette, b: Silhouette, end: Size) {
  require end <= sample_count
  claim a[..end].count(is_dark => is_dark) - range_list(0, end).count(i => a[i] and not b[i])
    == b[..end].count(is_dark => is_dark) - range_list(0, end).count(i => b[i] and not a[i])

  if end > 0 { areas_differ_by_what_is_exposed(a, b, end - 1) }
}
