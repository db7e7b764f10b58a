// Parts to scan. Each function says how far a point is outside its part, in millimeters.
import vectors { Vec3, vec3 }

// The ball is near the origin, so that it lies in blocks on both sides of every axis.
pub const ball_center = vec3(0.3, -0.6, 0.9)
pub const ball_radius = 6.0

pub fn distance_to_ball(at: Vec3<F64>) -> F64 { (at - ball_center).length() - ball_radius }

pub fn distance_to_noisy_ball(at: Vec3<F64>) -> F64 { (at - ball_center).length() - 8.0 }

// The box is centered on the origin, and one of its corners is at `corner`.
pub fn distance_to_box(at: Vec3<F64>, corner: Vec3<F64>) -> F64 {
  beyond = at.abs() - corner
  beyond.max(Vec3.zero()).length() + min(max(beyond.x, max(beyond.y, beyond.z)), 0.0)
}

// Makes a solid of an outline, from the distance to that and the distance beyond the two faces.
pub fn distance_to_prism(to_outline: F64, to_faces: F64) -> F64 {
  max(to_outline, 0.0).hypot(max(to_faces, 0.0)) + min(max(to_outline, to_faces), 0.0)
}

// Plates that are 4 mm thick, and go to `corner` along x and y. The cut is centered on the z axis.
pub fn distance_to_drilled_plate(at: Vec3<F64>, corner: F64, across: F64 = 4.0) -> F64 {
  to_sides = max(at.x.abs(), at.y.abs()) - corner
  distance_to_prism(max(to_sides, across / 2.0 - at.xy().length()), at.z.abs() - 2.0)
}

pub fn distance_to_slotted_plate(
  at: Vec3<F64>,
  corner: F64,
  length: F64,
  across: F64 = 3.0,
) -> F64 {
  to_sides = max(at.x.abs(), at.y.abs()) - corner
  to_slot = distance_to_prism(at.x.abs() - length / 2.0, at.y.abs() - across / 2.0)
  distance_to_prism(max(to_sides, -to_slot), at.z.abs() - 2.0)
}

// An angle bracket that's 4 mm thick. Its inside corner is on the z axis, its legs go `length`
// along x and y, and it's `height` tall.
pub fn distance_to_bracket(at: Vec3<F64>, length: F64, height: F64) -> F64 {
  (middle, half) = (length / 2.0 - 2.0, length / 2.0 + 2.0)
  min(
    distance_to_box(at - vec3(middle, -2.0, 0.0), vec3(half, 2.0, height / 2.0)),
    distance_to_box(at - vec3(-2.0, middle, 0.0), vec3(2.0, half, height / 2.0)),
  )
}

pub fn distance_to_dome(at: Vec3<F64>) -> F64 { (at - vec3(0.3, -0.6, 0.0)).length() - 40.0 }

// A square-edged block that's turned by some radians on the bench.
pub data Brick { center: Vec3<F64>, corner: Vec3<F64>, turn: F64 }

pub fn Brick.distance(self, at: Vec3<F64>) -> F64 {
  (cosine, sine) = (@turn.cos(), @turn.sin())
  turned = vec3(at.x * cosine - at.y * sine, at.x * sine + at.y * cosine, at.z)
  distance_to_box(turned - @center, @corner)
}
