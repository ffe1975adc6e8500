import ./pose { Pose }
import ./prop { Prop }

// The boxes are given by their left, bottom, right and top, in steps.
fn boxes(sides: [(F64, F64, F64, F64)]) -> Silhouette {
  silhouette.of(point => sides.any(side => side.0 < point.x < side.2 and side.1 < point.y < side.3))
}

const square = (-10.0, -10.0, 10.0, 10.0)

test "a tenth of the figure may be uncovered while a tenth spills, but no more" {
  figure = boxes([square])
  shifted = compare(figure, boxes([(-8.0, -10.0, 12.0, 10.0)]))
  expect (shifted.figure_area, shifted.uncovered, shifted.spilled) == (1600, 160, 160)
  expect shifted.is_win()
  expect not compare(figure, boxes([(-8.0, -10.0, 10.0, 9.5)])).is_win()
  expect not compare(figure, boxes([(-10.0, -10.0, 12.0, 10.5)])).is_win()
}

test "a blob that smothers the figure fails, and so does no shadow at all" {
  blob = compare(boxes([square]), silhouette.of(_ => true))
  expect blob.uncovered == 0 and not blob.is_win()
  expect not compare(boxes([square]), boxes([])).is_win()
}

test "a thin tail matters, though its area doesn't" {
  plain = boxes([square])
  with_tail = boxes([square, (10.0, 0.0, 12.5, 1.0)])
  missing = compare(with_tail, plain)
  expect missing.is_close_in_area() and missing.misses_a_part and not missing.is_win()
  stray = compare(plain, with_tail)
  expect stray.is_close_in_area() and stray.has_a_stray_part and not stray.is_win()
}

test "the left edge of the screen isn't near the right edge" {
  expect compare(boxes([(23.5, 0.0, 24.0, 1.0)]), boxes([(-24.0, -1.0, -23.5, 2.0)])).misses_a_part
}

test "different props that cast the same shadow win" {
  ball = Prop { solid: :ball(16.0), pose: Pose { across: 0, up: 0 } }
  drum = Prop { solid: :rod(1.0, 10.0), pose: Pose { across: 0, up: 0, nearness: 5, swivel: 3 } }
  figure = silhouette.cast_by([ball])
  expect compare(figure, silhouette.cast_by([drum])).is_win()
  side_on = Prop { ..drum, pose: Pose { ..drum.pose, swivel: 0 } }
  expect not compare(figure, silhouette.cast_by([side_on])).is_win()
}

test "two shapes are near within two steps each way, whatever their areas" {
  speck = boxes([(0.0, 0.0, 1.0, 1.0)])
  (other, is_near_enough) = each(
    ((2.0, 2.0, 3.0, 3.0), true),
    ((-2.0, -2.0, 3.0, 3.0), true),
    ((0.0, 0.0, 3.5, 1.0), false),
    ((0.0, -2.5, 1.0, 1.0), false),
  )

  expect are_near(speck, boxes([other])) == is_near_enough
  expect are_near(boxes([other]), speck) == is_near_enough
}
