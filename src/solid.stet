// The solids that props are made in, and where a ray of light meets one.
import vectors { Vec2, Vec3, vec2, vec3 }

// These rule out NaN and negative zero, so two solids that are equal cast the very same shadows.
pub type Length = F64 where it > 0.0
pub type Peak = Int where -1 <= it <= 1

// Each solid has its center of mass at the origin. Its width or length is along x, its height along
// y and its depth along z. A wedge is a triangle that has depth. Its `peak` is 0 if its top edge is
// over the middle of its base, and -1 or 1 if that's over the left or right end.
pub type Solid =
  | block(width: Length, height: Length, depth: Length)
  | ball(diameter: Length)
  | egg(length: Length, diameter: Length)
  | wedge(width: Length, height: Length, depth: Length, peak: Peak)
  | rod(length: Length, diameter: Length)

pub proof fn equal_solids_are_identical(a: Solid, b: Solid) { claim (a == b) == identical(a, b) }

pub fn Solid.title(self) -> Str {
  match self {
    :block(_, _, _) => "block"
    :ball(_) => "ball"
    :egg(_, _) => "egg"
    :wedge(_, _, _, _) => "wedge"
    :rod(_, _) => "rod"
  }
}

// No part of the solid is farther than this from its center.
pub fn Solid.radius(self) -> F64 {
  match self {
    :block(width, height, depth) => vec3(width, height, depth).length() / 2.0
    :ball(diameter) => diameter / 2.0
    :egg(length, diameter) => max(length, diameter) / 2.0
    :wedge(width, height, depth, peak) => {
      (left, top, right) = wedge_corners(width, height, peak)
      vec2(max(top.length(), max(left.length(), right.length())), depth / 2.0).length()
    }
    :rod(length, diameter) => vec2(length, diameter).length() / 2.0
  }
}

// Returns the left, top and right corners of a wedge's triangle.
fn wedge_corners(width: F64, height: F64, peak: Peak) -> (Vec2<F64>, Vec2<F64>, Vec2<F64>) {
  base = vec2(-F64(peak) * width / 6.0, -height / 3.0)
  half = vec2(width / 2.0, 0.0)
  (base - half, base + half * F64(peak) + vec2(0.0, height), base + half)
}

// The points `from + toward * t`, for each t from `enters` to `leaves`.
pub data Ray { from: Vec3<F64>, toward: Vec3<F64>, enters: F64 = 0.0, leaves: F64 = 1.0 }

// Returns the t at which the ray first touches the solid, or none if it misses. Each solid is the
// overlap of a few simple shapes, and each of those cuts the ray shorter.
pub fn Solid.first_hit(self, whole: Ray) -> F64? {
  var ray = whole
  match self {
    :block(width, height, depth) => {
      ray.keep_within(vec3(1.0, 0.0, 0.0), width)
      ray.keep_within(vec3(0.0, 1.0, 0.0), height)
      ray.keep_within(vec3(0.0, 0.0, 1.0), depth)
    }
    :ball(diameter) => ray.keep_in_ellipsoid(vec3(1.0, 1.0, 1.0) * (2.0 / diameter))
    :egg(length, diameter) => {
      ray.keep_in_ellipsoid(vec3(2.0 / length, 2.0 / diameter, 2.0 / diameter))
    }
    :wedge(width, height, depth, peak) => {
      (left, top, right) = wedge_corners(width, height, peak)
      ray.keep_right_of(left, top)
      ray.keep_right_of(top, right)
      ray.keep_right_of(right, left)
      ray.keep_within(vec3(0.0, 0.0, 1.0), depth)
    }
    :rod(length, diameter) => {
      ray.keep_in_ellipsoid(vec3(0.0, 2.0 / diameter, 2.0 / diameter))
      ray.keep_within(vec3(1.0, 0.0, 0.0), length)
    }
  }

  if ray.enters <= ray.leaves { ray.enters } else { none }
}

fn Ray.keep_nothing(edit self) { @enters = F64.infinity() }

// Keeps the points p for which `normal.dot(p) <= limit`.
fn Ray.keep_behind(edit self, normal: Vec3<F64>, limit: F64) {
  room = limit - normal.dot(@from)
  speed = normal.dot(@toward)
  if speed > 0.0 {
    @leaves = min(@leaves, room / speed)
  } else if speed < 0.0 {
    @enters = max(@enters, room / speed)
  } else if room < 0.0 {
    @keep_nothing()
  }
}

// Keeps what's in a slab of this thickness, across the axis and centered on the origin.
fn Ray.keep_within(edit self, axis: Vec3<F64>, thickness: F64) {
  @keep_behind(axis, thickness / 2.0)
  @keep_behind(-axis, thickness / 2.0)
}

// Keeps what's on the right of someone who walks from `start` to `end` in x and y, at any z.
fn Ray.keep_right_of(edit self, start: Vec2<F64>, end: Vec2<F64>) {
  left = (end - start).perpendicular()
  @keep_behind(Vec3.of(left, 0.0), left.dot(start))
}

// Keeps the points that `squeeze` scales into a ball of radius 1. If one of its components is 0,
// that's an endless cylinder.
fn Ray.keep_in_ellipsoid(edit self, squeeze: Vec3<F64>) {
  from = @from.times(squeeze)
  toward = @toward.times(squeeze)
  speed_squared = toward.length_squared()
  if speed_squared == 0.0 {
    if from.length_squared() > 1.0 { @keep_nothing() }
    return
  }

  nearest = -from.dot(toward) / speed_squared
  room = 1.0 - (from + toward * nearest).length_squared()
  if room < 0.0 { return @keep_nothing() }
  half_chord = (room / speed_squared).sqrt()
  @enters = max(@enters, nearest - half_chord)
  @leaves = min(@leaves, nearest + half_chord)
}
