import ./figures { Figure }
import ./pixels { extent, pixels_of }
import ./pose { Pose }
import ./prop { Prop }
import ./solid { Solid }

// Draws one prop at the size that the stage has in an 80 by 24 terminal.
fn drawn(solid: Solid, at: Pose) -> Frame {
  unreachable = Prop { solid, pose: Pose { ..at, across: if at.across < 0 { 24 } else { -24 } } }
  var puzzle = Puzzle.new(Figure { title: "", marks: [unreachable] }), frame = Frame.new((32, 20))
  for move in pose.route(puzzle.props[0].pose, at) { puzzle.move(move) }
  expect puzzle.props[0].pose == at
  draw(edit frame, :colors, puzzle)
  frame
}

fn footprint(solid: Solid, at: Pose) -> List<(Int, Int)> {
  pixels_of(drawn(solid, at), [:selected_prop])
}

const middle = Pose { across: 0, up: 0 }

test "a prop slides to the right, and comes down the picture toward the lamp" {
  start = footprint(:ball(6.0), middle)[0]
  expect footprint(:ball(6.0), Pose { ..middle, across: 10 })[0].0 > start.0
  expect footprint(:ball(6.0), Pose { ..middle, nearness: 3 })[0].1 > start.1
  expect footprint(:ball(6.0), Pose { ..middle, up: 10 })[0] == start
}

test "a rod is seen lying across the stage, standing up, or pointing at the lamp" {
  rod = Solid.rod(16.0, 2.0)
  expect extent(footprint(rod, middle)) == (10, 2)
  expect extent(footprint(rod, Pose { ..middle, turn: 6 })) == (2, 2)
  expect extent(footprint(rod, Pose { ..middle, swivel: 3 })) is (2, 10 | 11)
}

test "the thinnest prop can be seen at every distance" {
  sail = Solid.wedge(3.6, 6.5, 0.8, 0.0)
  expect not footprint(sail, Pose { ..middle, nearness: each(0..=8) }).is_empty()
}

test "the selected prop's shadow is marked on the screen" {
  // The shadow is 20 steps wide, and a pixel is 1.66 steps.
  frame = drawn(:block(16.0, 16.0, 0.01), middle)
  expect extent(pixels_of(frame, [:screen_shade])).0 == 12
}

test "the props are listed, with the selected one's pose" {
  text = drawn(:rod(16.0, 2.0), Pose { ..middle, nearness: 2, turn: 3, swivel: 11 }).text()
  expect ["1 rod", "near 2/8", "turn 45°", "swivel 330°"].all(words => text.contains(words))
}
