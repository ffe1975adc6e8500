// A prop on the stage, and the light that it blocks.
import vectors { Vec2, Vec3, vec2, vec3 }
import extra/space { Mat3 }
import ./pose { Pose }
import ./solid { Ray, Solid }
import ./stage { screen_distance }

// No solid may reach farther than this from its center, so none can touch the screen or the lamp.
pub const max_radius = 12.0

// Each step toward the lamp makes a shadow this many times as wide.
const swell = 1.1

pub data Prop { solid: Solid, pose: Pose }

// A prop's place in space. `axes` are its own x, y and z axes.
pub type Body { solid: Solid, pub readonly center: Vec3<F64>, axes: Mat3<F64> }

pub fn Prop.body(self) -> Body {
  distance = (screen_distance - max_radius) / swell.powi(@pose.nearness)
  aim = vec3(F64(@pose.across), F64(@pose.up), screen_distance)
  swivel = space.direction_from_degrees(F64(@pose.swivel_degrees()))
  swiveled = Mat3 {
    x: vec3(swivel.x, 0.0, swivel.y),
    y: vec3(0.0, 1.0, 0.0),
    z: vec3(-swivel.y, 0.0, swivel.x),
  }

  // The turn comes after the swivel, so it's always a turn in the plane of the screen.
  Body {
    solid: @solid,
    center: aim * (distance / screen_distance),
    axes: turn_by(F64(@pose.turn_degrees())).times(swiveled),
  }
}

fn turn_by(degrees: F64) -> Mat3<F64> {
  turn = space.direction_from_degrees(degrees)
  Mat3 { x: Vec3.of(turn, 0.0), y: Vec3.of(turn.perpendicular(), 0.0), z: vec3(0.0, 0.0, 1.0) }
}

// Turns the body counterclockwise about the line from the lamp to a point of the screen, and raises
// it so that its shadow rises by `lift`. Bodies that are rocked alike keep their figure together.
pub fn Body.rocked(self, about: Vec2<F64>, degrees: F64, lift: F64) -> Body {
  scale = @center.z / screen_distance
  pivot = Vec3.of(about * scale, @center.z)
  turn = turn_by(degrees)
  center = pivot + turn.apply(@center - pivot) + vec3(0.0, lift * scale, 0.0)
  Body { solid: @solid, center, axes: turn.times(@axes) }
}

// Returns how much of the way from `start` to `end` a ray goes before it meets the body.
fn Body.first_hit(self, start: Vec3<F64>, end: Vec3<F64>) -> F64? {
  to_own = @axes.transpose()
  @solid.first_hit(Ray { from: to_own.apply(start - @center), toward: to_own.apply(end - start) })
}

// Whether the body is over or under this point of the floor, whose y is the stage's z.
pub fn Body.is_over(self, point: Vec2<F64>) -> Bool {
  radius = @solid.radius()
  (point - @center.xz()).length() <= radius
    and @first_hit(
      vec3(point.x, @center.y + radius, point.y),
      vec3(point.x, @center.y - radius, point.y),
    ) is not none
}

// What a body keeps the lamp from reaching. It's all between the corners `low` and `high`, which
// only serve to skip the rays that can't come close.
pub type Shadow { body: Body, low: Vec2<F64>, high: Vec2<F64> }

pub fn Body.shadow(self) -> Shadow {
  radius = @solid.radius()
  low = @center.xy() - vec2(radius, radius)
  high = @center.xy() + vec2(radius, radius)
  most = screen_distance / (@center.z - radius)
  least = screen_distance / (@center.z + radius)
  Shadow { body: self, low: (low * most).min(low * least), high: (high * most).max(high * least) }
}

pub fn Prop.shadow(self) -> Shadow { @body().shadow() }

// Whether the body is between the lamp and this point of the screen.
pub fn Shadow.covers(self, point: Vec2<F64>) -> Bool {
  @low.x <= point.x <= @high.x
    and @low.y <= point.y <= @high.y
    and @body.first_hit(vec3(0.0, 0.0, 0.0), Vec3.of(point, screen_distance)) is not none
}
