import vectors { vec2 }
import ./judge
import ./pose { Move }
import ./silhouette

test "no prop can touch the screen or the lamp" {
  expect all.all(figure => figure.marks.all(mark => mark.solid.radius() <= prop.max_radius))
}

test "each figure is wholly on the screen" {
  shadows = all[each(0..all.size)].marks.map(mark => mark.shadow())
  for step in -96..=96 {
    along = F64(step) / 96.0
    for side in [-1.0, 1.0] {
      edges = [vec2(24.0 * along, 20.0 * side), vec2(24.0 * side, 20.0 * along)]
      expect not edges.any(point => shadows.any(shadow => shadow.covers(point)))
    }
  }
}

test "each figure needs every one of its props" {
  marks = all[each(0..all.size)].marks
  figure = silhouette.cast_by(marks)
  for at in 0..marks.size {
    var others = copy marks
    _ = others.remove(at)
    expect not judge.compare(figure, silhouette.cast_by(others)).is_win()
  }
}

test "a prop that's one step to the side of its mark is still close enough" {
  marks = all[each(0..all.size)].marks
  figure = silhouette.cast_by(marks)
  for at in 0..marks.size {
    var nudged = copy marks
    nudged[at].pose = marks[at].pose.after(Move.left)
    expect judge.compare(figure, silhouette.cast_by(nudged)).is_win()
  }
}

test "bringing every prop up to the lamp doesn't win" {
  marks = all[each(0..all.size)].marks
  swollen = marks.map(mark => Prop { ..mark, pose: Pose { ..mark.pose, nearness: 8 } })
  expect not judge.compare(silhouette.cast_by(marks), silhouette.cast_by(swollen)).is_win()
}
