// A simulated depth scanner, which makes the sample scans and the ones that tests use.
import math { pi }
import random
import vectors { Vec3, vec3 }
import extra/space { Affine, Mat3 }
import ./scan { Camera, Lens, Scan, Side }

// The scanner measures in steps of this many millimeters, so it sees as far as 1.3 m.
const unit = 0.02
const max_depth = 65_535.0 * unit

// A ray that hasn't met the shape after this many steps is skimming past it.
const max_steps = 200

// Returns a camera at `eye` that looks at `target`, and sees `span` millimeters across at the
// target.
pub fn aim(eye: Vec3<F64>, target: Vec3<F64>, span: F64, width: Side, height: Side) -> Camera {
  ahead = (target - eye).normalize() else panic("the eye isn't at the target")
  right = ahead.unit_perpendicular() else panic("a unit vector has a perpendicular")
  focal = F64(width) * (target - eye).length() / span
  Camera {
    lens: Lens {
      focal_x: focal,
      focal_y: focal,
      center_x: F64(width - 1) / 2.0,
      center_y: F64(height - 1) / 2.0,
    },
    pose: Affine { linear: Mat3 { x: right, y: ahead.cross(right), z: ahead }, at: eye },
    width,
    height,
  }
}

// Returns one of `count` directions that spiral evenly from straight up to where z is `lowest`.
pub fn spiral_direction(index: Int, count: Int, lowest: F64) -> Vec3<F64> {
  z = 1.0 - (1.0 - lowest) * (F64(index) + 0.5) / F64(count)
  angle = F64(index) * pi * (3.0 - F64(5).sqrt())
  radius = (1.0 - z * z).sqrt()
  vec3(radius * angle.cos(), radius * angle.sin(), z)
}

// Scans a shape. `distance` says how far a point is outside it, and may say less but never more.
// The scanner gets a reading only from the places that `reflects` accepts.
pub fn capture(
  camera: Camera,
  distance: fn(Vec3<F64>) -> F64,
  reflects: fn(Vec3<F64>) -> Bool,
) -> Scan {
  depths = List.filled_by(camera.width * camera.height, pixel => {
    ray = camera.lens.ray(F64(pixel % camera.width), F64(pixel / camera.width))
    direction = camera.pose.transform_vector(ray)
    depth = trace_ray(camera.pose.at, direction, distance) else return u16(0)
    if reflects(camera.pose.at + direction * depth) { to_steps(depth) } else { 0 }
  })

  Scan { camera, unit, depths }
}

// Adds a random error to each reading, with a standard deviation of `deviation` millimeters.
pub fn add_noise(edit scan: Scan, deviation: F64, seed: u64) {
  var rng = random.new(seed)
  for edit depth in scan.depths {
    if depth != 0 {
      depth = to_steps(F64(depth) * unit + deviation * rng.normal())
    }
  }
}

// Returns how many times `direction` fits between `eye` and the shape, by sphere tracing.
fn trace_ray(eye: Vec3<F64>, direction: Vec3<F64>, distance: fn(Vec3<F64>) -> F64) -> F64? {
  length = direction.length()
  var depth = 0.0
  for _ in 0..max_steps {
    gap = distance(eye + direction * depth)
    if gap < unit / 10.0 { return depth }
    depth += gap / length
    if depth > max_depth { break }
  }

  none
}

// A depth that's out of the scanner's range gives no reading.
fn to_steps(depth: F64) -> u16 { u16((depth / unit).round().to_int(0, 65_535) else 0) }
