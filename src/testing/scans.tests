// Simulated scans, and what the program makes of them as it loads them.
import math { pi, tau }
import random { Rng }
import vectors { Vec3, vec3 }
import extra/space { Affine, Mat3 }
import ../depth_map { DepthMap }
import ../picture { Picture }
import ../scan { Camera, Lens, Scan, Side }
import ../scanner
import ../view { View }
import ./shapes {
  ball_center, distance_to_ball, distance_to_box, distance_to_dome, distance_to_noisy_ball,
}

// Returns directions that spiral evenly from straight up to where z is `lowest`, or all around.
pub fn spiral(count: Size, lowest: F64 = -1.0) -> List<Vec3<F64>> {
  List.filled_by(count, index => scanner.spiral_direction(index, count, lowest))
}

// A scanner that's moved around a target, `range` millimeters from it. Each picture is `side`
// pixels square, and takes in `span` millimeters there.
pub data Rig {
  side: Side,
  span: F64,
  target: Vec3<F64> = Vec3.zero(),
  range: F64 = 200.0,
  has_level_rows: Bool = false,
}

// A rig whose pixels are `gap` millimeters apart at the origin.
pub fn level_rig(side: Side, gap: F64) -> Rig {
  Rig { side, span: F64(side) * gap, range: 500.0, has_level_rows: true }
}

// Returns a clean scan from each direction. The two functions are as for `scanner.capture`.
pub fn Rig.scan(
  self,
  directions: [Vec3<F64>],
  distance: fn(Vec3<F64>) -> F64,
  reflects: fn(Vec3<F64>) -> Bool = reflects_everywhere,
) -> List<Scan> {
  directions.map(direction => scanner.capture(@camera(direction), distance, reflects))
}

pub fn reflects_everywhere(_at: Vec3<F64>) -> Bool { true }

fn Rig.camera(self, direction: Vec3<F64>) -> Camera {
  var camera = scanner.aim(@target + direction * @range, @target, @span, @side, @side)
  ahead = camera.pose.linear.z
  if @has_level_rows and ahead.cross(vec3(0.0, 0.0, 1.0)).normalize() is some(right) {
    camera.pose.linear = Mat3 { x: right, y: ahead.cross(right), z: ahead }
  }

  camera
}

// Gives each scan its own noise, with a standard deviation in millimeters.
pub fn with_noise(take scans: List<Scan>, deviation: F64) -> List<Scan> {
  for index in 0..scans.size { scanner.add_noise(edit scans[index], deviation, u64(index)) }
  scans
}

// Returns scans of the ball from all around it.
pub fn ball_scans(count: Size, side: Side) -> List<Scan> {
  Rig { side, span: 14.0, target: ball_center, range: 80.0 }.scan(spiral(count), distance_to_ball)
}

// A ball that's 16 mm across, in pixels that are 0.07 mm apart and have 0.15 mm of noise.
pub fn noisy_ball_scans() -> List<Scan> {
  rig = Rig { side: 260, span: 260.0 * 0.07, target: ball_center }
  with_noise(rig.scan(spiral(24), distance_to_noisy_ball), 0.15)
}

// Returns scans of a part that's on a bench, whose top is at z = 0.
pub fn bench_scans(
  directions: [Vec3<F64>],
  side: Side,
  span: F64,
  distance: fn(Vec3<F64>) -> F64,
) -> List<Scan> {
  rig = Rig { side, span, target: vec3(0.0, 0.0, span / 8.0), range: 400.0 }
  rig.scan(directions, at => min(at.z, distance(at)), at => at.length() < span)
}

// Scans 2, 3 and 5 of these 24 have a clamp on top of the dome.
pub fn dome_scans() -> List<Scan> {
  var scans = List<Scan>()
  for index, direction in spiral(24, 0.1) {
    scans += bench_scans([direction], 160, 120.0, at => {
      if index is not (2 | 3 | 5) { return distance_to_dome(at) }
      min(distance_to_dome(at), distance_to_box(at - vec3(0.0, 0.0, 45.0), vec3(8.0, 6.0, 10.0)))
    })
  }

  with_noise(scans, 0.03)
}

// A scan of the floor z = 0 around the origin, from 200 mm away and this many degrees off vertical.
pub fn floor_scan(degrees: F64) -> Scan {
  eye = vec3(0.6, 0.8, 0.0) * degrees.to_radians().sin()
    + vec3(0.0, 0.0, degrees.to_radians().cos())
  scanner.capture(scanner.aim(eye * 200.0, Vec3.zero(), 24.0, 24, 20), at => at.z, _ => true)
}

// A scan that looks along z from `eye`, in steps of 0.01 mm. At 100 mm, its pixels are 0.1 mm
// apart.
pub fn scan_of(
  width: Side,
  height: Side,
  depth_at: fn(Int, Int) -> Int,
  eye: Vec3<F64> = vec3(10.0, 20.0, 0.0),
) -> Scan {
  (center_x, center_y) = (F64(width - 1) / 2.0, F64(height - 1) / 2.0)
  lens = Lens { focal_x: 1000.0, focal_y: 1000.0, center_x, center_y }
  Scan {
    camera: Camera { lens, pose: Affine { linear: Mat3.identity(), at: eye }, width, height },
    unit: 0.01,
    depths: List.filled_by(width * height, at => u16(depth_at(at % width, at / width))),
  }
}

// A square of floor that's `depth` steps from a scanner at `x`. At 100 mm, its pixels are 1 mm
// apart.
pub fn square_floor(x: F64 = -10.0, side: Side = 10, depth: Int = 10_050) -> Scan {
  var taken = scan_of(side, side, (_, _) => depth, vec3(x, 20.0, 0.0))
  (taken.camera.lens.focal_x, taken.camera.lens.focal_y) = (100.0, 100.0)
  taken
}

// What's listed for a `square_floor` in its usual place.
pub const floor_edge = "edge,-10.000,20.000,100.500,11.314,32.000,0.000,0.000,-1.000"

// Scans of a floor, followed by two of a clamp that's 10 mm above it.
pub fn floor_and_clamp(floors: Size) -> List<Scan> {
  List.filled_by(floors, k => square_floor(-10.0 + 0.01 * F64(k)))
    + [square_floor(-10.0, 6, 9050), square_floor(-9.99, 6, 9050)]
}

// Depths for `scan_of`, whose patches are all too steep until they're shrunk.
pub fn rough_depth(column: Int, row: Int) -> Int { 10_020 + 30 * ((column + row) % 3) }

// Its pixels are 0.1 mm apart, and have 0.06 mm of noise except around the grid's points.
pub fn noisy_floor() -> Scan {
  var rng = random.new(0)
  scan_of(40, 40, (x, y) => {
    is_clean = (x + 2) % 10 < 4 and (y + 2) % 10 < 4
    if is_clean { 10_050 } else { 10_050 + (6.0 * rng.normal()).round().to_int_clamped() }
  })
}

// Returns a scan, and the same one taken 0.01 mm to its right, which make enough evidence.
pub fn pair_of(first: Scan) -> List<Scan> {
  var second = first
  second.camera.pose.at.x += 0.01
  [first, second]
}

// Returns a scan of a slope, with waves, grooves, ribs or domes that are at least 6 pixels wide and
// run in any direction. `noise` is the deviation of its depths, in gaps between pixels.
pub fn any_relief_scan(edit rng: Rng, noise: F64, eye: Vec3<F64>) -> Scan {
  (kind, width, turn) = (rng.below(5), 6.0 + 14.0 * rng.float(), tau * rng.float())
  (slope_x, slope_y, height) = (2.0 * rng.float() - 1.0, 2.0 * rng.float() - 1.0, rng.float())
  missing = if rng.chance(0.3) { 0.05 } else { 0.0 }
  scan_of(40 + rng.below(60), 40 + rng.below(60), (column, row) => {
    (x, y) = (F64(column), F64(row))
    along = (x * turn.cos() + y * turn.sin()).floor_mod(2.0 * width) - width
    across = (y * turn.cos() - x * turn.sin()).floor_mod(2.0 * width) - width
    detail = match kind {
      0 => 0.0
      1 => width / 2.0 * (along / width * pi).sin()
      2 => 1.5 * along.abs()
      3 => if along < 0.0 { 8.0 * height } else { 0.0 }
      else => -max(width * width - along * along - across * across, 0.0).sqrt()
    }

    depth = 10_000.0 + 10.0 * (slope_x * x + slope_y * y + height * detail)
    found = depth + noise * depth / 1000.0 * rng.normal()
    if rng.chance(missing) { 0 } else { found.round().to_int_clamped() }
  }, eye)
}

pub fn picture_of(taken: Scan, voxel: F64 = 1.0) -> Picture {
  var depth_map = DepthMap.new(taken.camera.width, taken.camera.height)
  depth_map.add_rows(taken.encode().last_items(2 * taken.depths.size))
  var cropped = Picture.new(depth_map, taken.camera.lens, taken.unit / voxel)
  cropped.rate_all()
  cropped
}

pub fn view_of(taken: Scan, voxel: F64 = 1.0) -> View {
  view.parse(taken.encode(), voxel) catch scan.Problem(_) { panic("an encoded scan can be read") }
}

pub fn views_of(scans: [Scan], voxel: F64 = 1.0) -> List<View> {
  scans.map(taken => view_of(taken, voxel) catch _ { panic("the tests' shapes are within reach") })
}
