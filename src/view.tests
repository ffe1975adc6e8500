// A Session runs the view with no terminal.
import ./pixels { extent, pixels_of }

test "the lit screen keeps its shape in a wide terminal" {
  var session = ui.Session.new((100, 22))
  frame = session.render((edit provider) => with ui.View = edit provider { show() })
  expect extent(pixels_of(frame, [:lit])) == (48, 40)
}
