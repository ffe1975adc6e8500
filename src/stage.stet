// The stage's measurements. The lamp is a point at the origin, and it shines along z at the middle
// of the screen. From the lamp, x is to the right and y is up.
import vectors { Vec2 }

pub const screen_width = 48
pub const screen_height = 40
pub const screen_distance = 60.0

pub fn is_on_screen(point: Vec2<F64>) -> Bool {
  point.x.abs() <= F64(screen_width) / 2.0 and point.y.abs() <= F64(screen_height) / 2.0
}
