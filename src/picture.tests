import ./pixels { extent, pixels_of }

const square = Region { center: vec2(5.0, -3.0), width: 10.0, height: 10.0 }

test "a circle is twice as many columns wide as it's rows tall, in a frame of any shape" {
  (columns, rows, diameter) = each((40, 20, 40), (100, 10, 20), (30, 50, 30))
  var frame = Frame.new((columns, rows))
  paint(edit frame, :colors, square, point => {
    if (point - square.center).length() < 5.0 { :lit } else { :dark }
  })

  expect extent(pixels_of(frame, [:lit])) == (diameter, diameter)
}

test "up is up, and right is right" {
  var frame = Frame.new((10, 5))
  paint(edit frame, :colors, square, point => if point.x > 9.0 and point.y > 1.0 {
    :lit
  } else {
    :dark
  })

  expect pixels_of(frame, [:lit]) == [(9, 0)]
}

test "without color, a line that's one pixel thick still shows" {
  var frame = Frame.new((10, 5))
  y = each(0.5, 1.5)
  paint(edit frame, :glyphs, square, point => if point.y == y { :spill } else { :lit })
  expect frame.text().lines().first_items(2) == ["xxxxxxxxxx", "··········"]
}

test Medium.of {
  :plain      => :glyphs
  :no_color   => :glyphs
  :ansi16     => :colors
  :ansi256    => :colors
  :true_color => :colors
}
