// Returns the z at which a ray along z, from -8 to 8, meets the solid.
fn front_at(solid: Solid, x: F64, y: F64) -> F64? {
  ray = Ray { from: vec3(x, y, -8.0), toward: vec3(0.0, 0.0, 16.0) }
  solid.first_hit(ray).map(t => ((16.0 * t - 8.0) * 1000.0).round() / 1000.0)
}

test "a ray meets each solid at its surface, and misses just outside it" {
  expect front_at(:block(4.0, 2.0, 6.0), 1.9, 0.9) == -3.0
  expect front_at(:block(4.0, 2.0, 6.0), 2.1, 0.0) is none
  expect front_at(:block(4.0, 2.0, 6.0), 0.0, -1.1) is none
  expect front_at(:ball(10.0), 3.0, 0.0) == -4.0
  expect front_at(:ball(10.0), 3.6, 3.6) is none
  expect front_at(:egg(20.0, 10.0), 6.0, 0.0) == -4.0
  expect front_at(:egg(20.0, 10.0), 0.0, 5.1) is none
  expect front_at(:rod(20.0, 10.0), 9.9, 3.0) == -4.0
  expect front_at(:rod(20.0, 10.0), 10.1, 0.0) is none
  expect front_at(:wedge(6.0, 6.0, 2.0, 0), 0.0, 3.9) == -1.0
  expect front_at(:wedge(6.0, 6.0, 2.0, 0), 2.1, 0.0) is none
  expect front_at(:wedge(6.0, 6.0, 2.0, 0), 0.0, -2.1) is none
  expect front_at(:wedge(6.0, 6.0, 2.0, -1), -1.9, 3.8) == -1.0
  expect front_at(:wedge(6.0, 6.0, 2.0, -1), 1.1, 1.0) is none
}

test "a ray along a rod meets its flat end, or misses it" {
  rod = Solid.rod(4.0, 2.0)
  along = vec3(8.0, 0.0, 0.0)
  expect rod.first_hit(Ray { from: vec3(-4.0, 0.7, 0.7), toward: along }) == 0.25
  expect rod.first_hit(Ray { from: vec3(-4.0, 0.8, 0.8), toward: along }) is none
}

test "a solid that's beyond either end of the ray isn't hit" {
  ray = Ray { from: vec3(0.0, 0.0, each(-8.0, 2.0)), toward: vec3(0.0, 0.0, 6.0) }
  expect Solid.ball(2.0).first_hit(ray) is none
}
