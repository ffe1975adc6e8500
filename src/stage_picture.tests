import colors { ColorSupport }
import extra/tui { Color, Run }
import ./figures { Figure }
import ./pixels { colors_of, extent, pixels_of }
import ./pose { Pose }
import ./prop { Prop }
import ./solid { Solid }

// Draws the props at the size that the stage has in an 80 by 24 terminal.
fn drawn_together(props: [Prop], selected: Size) -> Frame {
  // The marks are on the far side from the first prop, so that no win stops the props on their way.
  far_side = if props[0].pose.across < 0 { 24 } else { -24 }
  marks = props.map(prop => Prop { ..prop, pose: Pose { ..prop.pose, across: far_side } })
  var puzzle = Puzzle.new(Figure { title: "", marks }), frame = Frame.new((32, 20))
  for at, prop in props {
    puzzle.select(at)
    for move in pose.route(puzzle.props[at].pose, prop.pose) { puzzle.move(move) }
  }

  expect puzzle.props == props
  puzzle.select(selected)
  draw(edit frame, :colors, puzzle)
  frame
}

fn drawn(solid: Solid, at: Pose) -> Frame { drawn_together([Prop { solid, pose: at }], 0) }

fn footprint(solid: Solid, at: Pose) -> List<(Int, Int)> {
  pixels_of(drawn(solid, at), [:selected_prop])
}

const middle = Pose { across: 0, up: 0 }

test "a prop slides to the right, and comes down the picture toward the lamp" {
  start = footprint(:ball(6.0), middle)[0]
  expect footprint(:ball(6.0), Pose { ..middle, across: 10 })[0].0 > start.0
  expect footprint(:ball(6.0), Pose { ..middle, nearness: 3 })[0].1 > start.1
  expect footprint(:ball(6.0), Pose { ..middle, up: 10 })[0] == start
}

test "a rod is seen lying across the stage, standing up, or pointing at the lamp" {
  rod = Solid.rod(16.0, 2.0)
  expect extent(footprint(rod, middle)) == (10, 2)
  expect extent(footprint(rod, Pose { ..middle, turn: 6 })) == (2, 2)
  expect extent(footprint(rod, Pose { ..middle, swivel: 3 })) is (2, 10 | 11)
}

test "the thinnest prop can be seen at every distance" {
  sail = Solid.wedge(3.6, 6.5, 0.8, 0)
  expect not footprint(sail, Pose { ..middle, nearness: each(0..=8) }).is_empty()
}

test "the selected prop's shadow is marked on the screen" {
  // The shadow is 20 steps wide, and a pixel is 1.66 steps.
  frame = drawn(:block(16.0, 16.0, 0.01), middle)
  expect extent(pixels_of(frame, [:screen_shade])).0 == 12
}

test "the beam spreads from the lamp, at the bottom, to the whole width of the screen" {
  frame = drawn(:ball(1.0), middle)
  expect pixels_of(frame, [:lamp]).size >= 4
  expect pixels_of(frame, [:lamp]).all(((column, row)) => 14 <= column <= 17 and row >= 36)

  // The screen is 48 steps wide, and the beam is half as wide at half the distance, in row 20.
  beam = pixels_of(frame, [:lit, :screen_shade, :beam, :beam_shade])
  widths = [1, 20].map(row => beam.count(pixel => pixel.1 == row))
  expect widths == [28, 14]
}

test "the props are listed, with the selected one's pose" {
  text = drawn(:rod(16.0, 2.0), Pose { ..middle, nearness: 2, turn: 3, swivel: 11 }).text()
  expect ["1 rod", "near 2/8", "turn 45°", "swivel 330°"].all(words => text.contains(words))
}

// Three balls, one above another. The first is the largest, and the last is the smallest.
fn stack(heights: (pose.Up, pose.Up, pose.Up)) -> List<Prop> {
  [(18.0, heights.0), (12.0, heights.1), (6.0, heights.2)].map(((diameter, up)) => Prop {
    solid: :ball(diameter),
    pose: Pose { across: 0, up },
  })
}

test "nothing hides the selected prop, though larger ones are over it and under it" {
  frame = drawn_together(stack((15, -15, each(-20, 0, 20))), 2)
  expect pixels_of(frame, [:selected_prop]) == footprint(:ball(6.0), middle)
}

test "a higher prop hides a lower one" {
  (large, medium) = (footprint(:ball(18.0), middle), footprint(:ball(12.0), middle))
  small = footprint(:ball(6.0), middle)
  large_on_top = drawn_together(stack((5, -5, 0)), 2)
  expect pixels_of(large_on_top, [:prop_1]) == large.filter(pixel => not small.has(pixel))
  expect pixels_of(large_on_top, [:prop_2]).is_empty()
  medium_on_top = drawn_together(stack((-5, 5, 0)), 2)
  expect pixels_of(medium_on_top, [:prop_1]) == large.filter(pixel => not medium.has(pixel))
  expect pixels_of(medium_on_top, [:prop_2]) == medium.filter(pixel => not small.has(pixel))
}

test "the selected prop alone has its shadow marked and its pose described" {
  props = [
    Prop { solid: :ball(8.0), pose: Pose { across: -14, up: 0, nearness: 1 } },
    Prop { solid: :rod(8.0, 2.0), pose: Pose { across: 12, up: 0, nearness: 2 } },
  ]

  // The picture's middle is between columns 15 and 16, and a pixel is 1.66 steps.
  (selected, ends, words) = each((0, (4, 10), "near 1/8"), (1, (20, 26), "near 2/8"))
  frame = drawn_together(props, selected)
  columns = pixels_of(frame, [:screen_shade]).map(pixel => pixel.0)
  expect columns.min() == ends.0 and columns.max() == ends.1 and frame.text().contains(words)

  // The beam is shaded from the prop to the screen, and not on the lamp's side of the prop.
  shade = pixels_of(frame, [:beam_shade])
  rows = pixels_of(frame, [:selected_prop]).map(pixel => pixel.1)
  expect not shade.is_empty() and shade.all(pixel => rows.any(row => pixel.1 <= row))
}

test "each prop has a color of its own, in the picture and in the list" {
  props =
    List.filled_by(7, at => Prop { solid: :ball(3.0), pose: Pose { across: 7 * at - 21, up: 0 } })
  selected = each(0, 4)
  frame = drawn_together(props, selected)
  var colors = Set<Color>()
  for at, prop in props {
    entry = frame.runs()[13 + at].first_where(run => run.text == "{at + 1} ball")
      else panic("prop {at + 1} isn't listed")
    expect entry.style.reverse == (at == selected)
    colors.add(entry.style.color)
    pixels = footprint(prop.solid, prop.pose)
    expect not pixels.is_empty()
    expect pixels.all(((column, row)) => colors_of(frame)[row][column] == entry.style.color)
  }

  expect colors.size == 7
}

// Returns what a terminal is sent for something of this ink.
fn sent(ink: Ink, palette: ColorSupport) -> Text {
  tui.format_runs([Run { text: "▀", style: Style { color: ink.color } }], palette)
}

test "the rabbit's two balls differ on a terminal that only has sixteen colors" {
  var puzzle = Puzzle.new(figures.rabbit)
  puzzle.select(1)
  expect sent(ink_of(puzzle, 0), :ansi16) != sent(ink_of(puzzle, 4), :ansi16)
}

test "in every palette, a prop differs from the others and from whatever it stands on" {
  palette = each(ColorSupport.ansi16, :ansi256, :true_color)
  inks = prop_inks[..] + [:selected_prop, each(Ink.beam, :beam_shade, :dark)]
  expect Set.of(inks.map(ink => sent(ink, palette))).size == inks.size
}
