import vectors { vec2 }
import ./judge
import ./pose { Move, Pose }
import ./silhouette

test "the figures come in the order that README.md gives" {
  expect all.map(figure => figure.title).join(", ")
    == "The Cottage, The Fish, The Cat, The Rabbit, The Teapot, The Sailing Ship"
}

test "no prop can touch the screen or the lamp" {
  expect all.all(figure => figure.marks.all(mark => mark.solid.radius() <= prop.max_radius))
}

test "each figure is wholly on the screen" {
  shadows = all[each(0..all.size)].marks.map(mark => mark.shadow())
  for step in -96..=96 {
    along = F64(step) / 96.0
    for side in [-1.0, 1.0] {
      edges = [vec2(24.0 * along, 20.0 * side), vec2(24.0 * side, 20.0 * along)]
      expect not edges.any(point => shadows.any(shadow => shadow.covers(point)))
    }
  }
}

test "no two marks of a figure are alike, so help never puts two props on one" {
  marks = all[each(0..all.size)].marks
  expect Set.of(marks.map(mark => silhouette.cast_by([mark]))).size == marks.size
}

test "no prop can be left out while the others stay on their marks" {
  marks = all[each(0..all.size)].marks
  figure = silhouette.cast_by(marks)
  for at in 0..marks.size {
    var others = copy marks
    _ = others.remove(at)
    expect not judge.compare(figure, silhouette.cast_by(others)).is_win()
  }
}

// Only the shadow counts, so a prop that's been made up for by the others isn't missed.
test "a figure can be won with a prop hidden, if the others are moved to make up for it" {
  cat_moves = [
    (1, Pose { across: -6, up: 8, nearness: 6, turn: 23, swivel: 1 }),
    (2, Pose { across: -10, up: 6 }),
  ]

  ship_moves = [
    (3, Pose { across: -6, up: -12 }),
    (5, Pose { across: 5, up: -1, nearness: 3 }),
    (6, Pose { across: 3, up: 15, nearness: 4, turn: 18 }),
  ]

  (marks, moves, hidden) = each((cat.marks, cat_moves[..], 2), (ship.marks, ship_moves[..], 3))
  figure = silhouette.cast_by(marks)
  var props = copy marks
  for (at, pose) in moves { props[at].pose = pose }
  expect judge.compare(figure, silhouette.cast_by(props)).is_win()
  _ = props.remove(hidden)
  expect judge.compare(figure, silhouette.cast_by(props)).is_win()
}

test "a prop that's one step to the side of its mark is still close enough" {
  marks = all[each(0..all.size)].marks
  figure = silhouette.cast_by(marks)
  for at in 0..marks.size {
    var nudged = copy marks
    nudged[at].pose = marks[at].pose.after(Move.left)
    expect judge.compare(figure, silhouette.cast_by(nudged)).is_win()
  }
}

test "bringing every prop up to the lamp doesn't win" {
  marks = all[each(0..all.size)].marks
  swollen = marks.map(mark => Prop { ..mark, pose: Pose { ..mark.pose, nearness: 8 } })
  expect not judge.compare(silhouette.cast_by(marks), silhouette.cast_by(swollen)).is_win()
}
