import ./figures
import ./pose { Pose }

const marks = figures.rabbit.marks
const away = Pose { across: 20, up: 15 }

fn with_poses(changes: [(Size, Pose)]) -> List<Prop> {
  var props = copy marks
  for (at, pose) in changes { props[at].pose = pose }
  props
}

test "it places the selected prop, or else the next that needs it" {
  props = with_poses([(1, away), (4, away)])
  (selected, chosen) = each((1, 1), (4, 4), (2, 4), (5, 1))
  expect choose(marks, props, selected) == Placing { prop: chosen, mark: chosen }
}

test "an ear that's on the other ear's mark stays there" {
  props = with_poses([(2, marks[3].pose), (3, marks[3].pose.after(:left))])
  expect choose(marks, props, each(2, 3)) == Placing { prop: 3, mark: 2 }
}

test "of two ears on one mark, the selected one is moved" {
  selected = each(2, 3)
  expect choose(marks, with_poses([(3, marks[2].pose)]), selected)
    == Placing { prop: selected, mark: 3 }
}

test "an ear goes to the nearer of two free marks" {
  // The marks are at (2, 9) and (8, 11).
  (at, mark) = each((away, 3), (Pose { across: 2, up: 20 }, 2), (Pose { across: 5, up: 15 }, 3))
  expect choose(marks, with_poses([(2, at), (3, away)]), 2) == Placing { prop: 2, mark }
}

test "a ball that's turned and a rod that's end for end are on their marks" {
  props =
    with_poses([(0, Pose { ..marks[0].pose, turn: 5 }), (6, Pose { ..marks[6].pose, turn: 12 })])
  expect choose(marks, props, 0) is none
}

test "when every prop is in place, the first that's a little off goes exactly onto its mark" {
  props = with_poses([(1, marks[1].pose.after(:left)), (4, marks[4].pose.after(:raise))])
  (selected, chosen) = each((1, 1), (4, 4), (2, 4), (5, 1))
  expect choose(marks, props, selected) == Placing { prop: chosen, mark: chosen }
}

test "when every prop is in place, an ear goes onto the mark that it's close to" {
  props = with_poses([(2, marks[3].pose.after(:left)), (3, marks[2].pose.after(:right))])
  (prop, mark) = each((2, 3), (3, 2))
  expect choose(marks, props, prop) == Placing { prop, mark }
}
