// Shadows are found by following rays. The model here works the other way: it projects points of
// the solid's surface from the lamp, and takes the outline around them.
import math { pi, tau }
import ./figures

type Sample = block | ball | egg | wedge | leaning_wedge | rod | drum

table solid_of(sample: Sample) -> Solid {
  :block         => :block(16.0, 5.0, 9.0)
  :ball          => :ball(9.0)
  :egg           => :egg(14.0, 5.0)
  :wedge         => :wedge(12.0, 8.0, 3.0, 0)
  :leaning_wedge => :wedge(7.0, 13.0, 6.0, -1)
  :rod           => :rod(22.0, 2.0)
  :drum          => :rod(3.0, 10.0)
}

fn ring(x: F64, radius: F64) -> List<Vec3<F64>> {
  List.filled_by(36, i => {
    angle = tau * F64(i) / 36.0
    vec3(x, radius * angle.cos(), radius * angle.sin())
  })
}

fn oval(length: F64, diameter: F64) -> List<Vec3<F64>> {
  angles = List.filled_by(19, i => pi * F64(i) / 18.0)
  angles.flat_map(angle => ring(angle.cos() * length / 2.0, angle.sin() * diameter / 2.0))
}

fn prism(corners: [(F64, F64)], depth: F64) -> List<Vec3<F64>> {
  corners.map(((x, y)) => vec3(x, y, -depth) / 2.0)
    + corners.map(((x, y)) => vec3(x, y, depth) / 2.0)
}

fn surface(solid: Solid) -> List<Vec3<F64>> {
  match solid {
    :block(w, h, depth) => prism([(-w, -h), (w, -h), (w, h), (-w, h)], depth)
    :ball(diameter) => oval(diameter, diameter)
    :egg(length, diameter) => oval(length, diameter)
    :wedge(w, h, depth, peak) => {
      points = prism([(-w, -h), (w, -h), (F64(peak) * w, h)], depth)
      mean = vec3(points.sum(p => p.x), points.sum(p => p.y), 0.0) / 6.0
      points.map(point => point - mean)
    }
    :rod(length, width) => ring(-length / 2.0, width / 2.0) + ring(length / 2.0, width / 2.0)
  }
}

fn rotated(a: F64, b: F64, degrees: Int) -> (F64, F64) {
  angle = F64(degrees).to_radians()
  (a * angle.cos() - b * angle.sin(), a * angle.sin() + b * angle.cos())
}

// The screen is 60 from the lamp, and a prop starts at 48.
fn placed(point: Vec3<F64>, at: Pose) -> Vec3<F64> {
  (swiveled_x, z) = rotated(point.x, point.z, 30 * at.swivel)
  (x, y) = rotated(swiveled_x, point.y, 15 * at.turn)
  distance = 48.0 / F64(1.1).pow(F64(at.nearness))
  center = vec2(F64(at.across), F64(at.up)) * distance / 60.0
  Vec3.of(center + vec2(x, y), distance + z)
}

fn projected(point: Vec3<F64>, at: Pose) -> Vec2<F64> {
  on_stage = placed(point, at)
  on_stage.xy() * 60.0 / on_stage.z
}

// Returns the edges of the points' convex hull, counterclockwise.
fn outline(points: [Vec2<F64>]) -> List<(Vec2<F64>, Vec2<F64>)> {
  sorted = points.map(p => (p * 4096.0).map(F64.round) / 4096.0).sorted_by(p => (p.x, p.y))
  var edges = List<(Vec2<F64>, Vec2<F64>)>()
  for side in [sorted, sorted.reversed()] {
    var chain = List<Vec2<F64>>()
    for point in side {
      while chain.last_items(2) is [a, b] and (b - a).cross(point - a) <= 0.0 { _ = chain.pop() }
      chain.push(point)
    }

    for i in 1..chain.size { edges.push((chain[i - 1], chain[i])) }
  }

  edges
}

fn expect_shadow_to_match_model(solid: Solid, at: Pose) {
  prop = Prop { solid, pose: at }
  shadow = prop.shadow()
  edges = outline(surface(prop.solid).map(point => projected(point, at)))
  middle = vec2(F64(at.across), F64(at.up))
  expect edges.size >= 3 and shadow.covers(middle)
  for (start, end) in edges {
    expect shadow.covers(start.mix(middle, 0.01)) and shadow.covers(end.mix(middle, 0.01))

    // The model's curves are made of short chords, which lie a little inside the true ones.
    outward = -(end - start).perpendicular().normalize_or_zero()
    expect not shadow.covers(start.mix(end, 0.5) + outward * 0.15)
  }
}

test "a shadow ends where the solid's outline is projected" (sample: Sample, at: Pose) {
  expect_shadow_to_match_model(solid_of(sample), at)
}

test "each prop in the show casts its outline's shadow, in any pose" (at: Pose) {
  for figure in figures.all {
    for mark in figure.marks { expect_shadow_to_match_model(mark.solid, at) }
  }
}

test "from overhead, a prop ends at its solid's outline" (sample: Sample, at: Pose) {
  solid = solid_of(sample)
  body = Prop { solid, pose: at }.body()
  edges = outline(surface(solid).map(point => placed(point, at).xz()))
  middle = placed(vec3(0.0, 0.0, 0.0), at).xz()
  expect edges.size >= 3
  for (start, end) in edges {
    expect body.is_over(start.mix(middle, 0.01))
    outward = -(end - start).perpendicular().normalize_or_zero()
    expect not body.is_over(start.mix(end, 0.5) + outward * 0.15)
  }
}

test "a shadow swells on every side as its prop nears the lamp" (sample: Sample, at: Pose) {
  if at.nearness == pose.max_nearness { return }
  solid = solid_of(sample)
  nearer = Prop { solid, pose: at.after(:nearer) }.shadow()
  middle = vec2(F64(at.across), F64(at.up))
  for point in surface(solid) { expect nearer.covers(middle.mix(projected(point, at), 1.03)) }
}

test "a ball's shadow is the cone of light that touches it" {
  // A ball of radius 12, at 48 from the lamp, has a shadow of radius 60 / sqrt(15), or 15.49.
  shadow = Prop { solid: :ball(24.0), pose: Pose { across: 0, up: 0 } }.shadow()
  expect shadow.covers(vec2(15.48, 0.0)) and shadow.covers(vec2(0.0, -15.48))
  expect not shadow.covers(vec2(15.5, 0.0)) and not shadow.covers(vec2(0.0, -15.5))
}

test "a rocked prop's shadow turns about the pivot, and then rises" {
  // The shadow is 20 by 2, from (0, 0) to (20, 0). A quarter turn stands it up, and 5 lifts it.
  lying = Prop { solid: :block(16.0, 1.6, 0.01), pose: Pose { across: 10, up: 0 } }
  shadow = lying.body().rocked(vec2(0.0, 0.0), 90.0, 5.0).shadow()
  expect shadow.covers(vec2(0.0, 5.1)) and shadow.covers(vec2(0.0, 24.9))
  expect not shadow.covers(vec2(0.0, 4.9)) and not shadow.covers(vec2(1.1, 15.0))
}
