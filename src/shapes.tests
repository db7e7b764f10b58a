// Scans and fields whose true contents are known, for the tests of several modules.
import math { pi, tau }
import random { Rng }
import vectors { Vec3, vec3 }
import extra/space { Affine, Mat3 }
import ./block { Block }
import ./depth_map { DepthMap }
import ./field { Field }
import ./grid { Point, PointSet, block_side, point }
import ./tally { Sample, unknown }
import ./picture { Picture }
import ./scan { Camera, Lens, Scan, Side }
import ./scanner
import ./view { View }

// The ball is near the origin, so that it lies in blocks on both sides of every axis.
pub const ball_center = vec3(0.3, -0.6, 0.9)
pub const ball_radius = 6.0

pub fn distance_to_ball(at: Vec3<F64>) -> F64 { (at - ball_center).length() - ball_radius }

// The box is centered on the origin, and one of its corners is at `corner`.
pub fn distance_to_box(at: Vec3<F64>, corner: Vec3<F64>) -> F64 {
  beyond = at.abs() - corner
  beyond.max(Vec3.zero()).length() + min(max(beyond.x, max(beyond.y, beyond.z)), 0.0)
}

// Makes a solid of an outline, from the distance to that and the distance beyond the two faces.
pub fn distance_to_prism(to_outline: F64, to_faces: F64) -> F64 {
  max(to_outline, 0.0).hypot(max(to_faces, 0.0)) + min(max(to_outline, to_faces), 0.0)
}

// Plates that are 4 mm thick, and go to `corner` along x and y. The cut is centered on the z axis.
pub fn distance_to_drilled_plate(at: Vec3<F64>, corner: F64, across: F64 = 4.0) -> F64 {
  to_sides = max(at.x.abs(), at.y.abs()) - corner
  distance_to_prism(max(to_sides, across / 2.0 - at.xy().length()), at.z.abs() - 2.0)
}

pub fn distance_to_slotted_plate(
  at: Vec3<F64>,
  corner: F64,
  length: F64,
  across: F64 = 3.0,
) -> F64 {
  to_sides = max(at.x.abs(), at.y.abs()) - corner
  to_slot = distance_to_prism(at.x.abs() - length / 2.0, at.y.abs() - across / 2.0)
  distance_to_prism(max(to_sides, -to_slot), at.z.abs() - 2.0)
}

// An angle bracket that's 4 mm thick. Its inside corner is on the z axis, its legs go `length`
// along x and y, and it's `height` tall.
pub fn distance_to_bracket(at: Vec3<F64>, length: F64, height: F64) -> F64 {
  (middle, half) = (length / 2.0 - 2.0, length / 2.0 + 2.0)
  min(
    distance_to_box(at - vec3(middle, -2.0, 0.0), vec3(half, 2.0, height / 2.0)),
    distance_to_box(at - vec3(-2.0, middle, 0.0), vec3(2.0, half, height / 2.0)),
  )
}

// A camera whose rows are level. It's `range` from `target`, where its pixels are `gap` apart.
pub fn level_camera(
  direction: Vec3<F64>,
  side: Side,
  gap: F64,
  target: Vec3<F64> = Vec3.zero(),
  range: F64 = 500.0,
) -> Camera {
  var camera = scanner.aim(target + direction * range, target, F64(side) * gap, side, side)
  ahead = camera.pose.linear.z
  if ahead.cross(vec3(0.0, 0.0, 1.0)).normalize() is some(right) {
    camera.pose.linear = Mat3 { x: right, y: ahead.cross(right), z: ahead }
  }

  camera
}

// Returns clean scans from all around a shape that's near the origin.
pub fn scans_around(
  count: Size,
  side: Side,
  gap: F64,
  distance: fn(Vec3<F64>) -> F64,
) -> List<Scan> {
  List.filled_by(count, index => {
    camera = level_camera(scanner.spiral_direction(index, count, -1.0), side, gap)
    scanner.capture(camera, distance, _ => true)
  })
}

// Returns scans of the ball from all around it.
pub fn ball_scans(count: Size, side: Side) -> List<Scan> {
  List.filled_by(count, index => {
    eye = ball_center + scanner.spiral_direction(index, count, -1.0) * 80.0
    scanner.capture(scanner.aim(eye, ball_center, 14.0, side, side), distance_to_ball, _ => true)
  })
}

// A scan of the floor z = 0 around the origin, from 200 mm away and this many degrees off vertical.
pub fn floor_scan(degrees: F64) -> Scan {
  eye = vec3(0.6, 0.8, 0.0) * degrees.to_radians().sin()
    + vec3(0.0, 0.0, degrees.to_radians().cos())
  scanner.capture(scanner.aim(eye * 200.0, Vec3.zero(), 24.0, 24, 20), at => at.z, _ => true)
}

// A scan that looks along z from `eye`, in steps of 0.01 mm. At 100 mm, its pixels are 0.1 mm
// apart.
pub fn scan_of(
  width: Side,
  height: Side,
  depth_at: fn(Int, Int) -> Int,
  eye: Vec3<F64> = vec3(10.0, 20.0, 0.0),
) -> Scan {
  (center_x, center_y) = (F64(width - 1) / 2.0, F64(height - 1) / 2.0)
  lens = Lens { focal_x: 1000.0, focal_y: 1000.0, center_x, center_y }
  Scan {
    camera: Camera { lens, pose: Affine { linear: Mat3.identity(), at: eye }, width, height },
    unit: 0.01,
    depths: List.filled_by(width * height, at => u16(depth_at(at % width, at / width))),
  }
}

// Returns a scan of a slope, with waves, grooves, ribs or domes that are at least 6 pixels wide and
// run in any direction. `noise` is the deviation of its depths, in gaps between pixels.
pub fn any_relief_scan(edit rng: Rng, noise: F64, eye: Vec3<F64>) -> Scan {
  (kind, width, turn) = (rng.below(5), 6.0 + 14.0 * rng.float(), tau * rng.float())
  (slope_x, slope_y, height) = (2.0 * rng.float() - 1.0, 2.0 * rng.float() - 1.0, rng.float())
  missing = if rng.chance(0.3) { 0.05 } else { 0.0 }
  scan_of(40 + rng.below(60), 40 + rng.below(60), (column, row) => {
    (x, y) = (F64(column), F64(row))
    along = (x * turn.cos() + y * turn.sin()).floor_mod(2.0 * width) - width
    across = (y * turn.cos() - x * turn.sin()).floor_mod(2.0 * width) - width
    detail = match kind {
      0 => 0.0
      1 => width / 2.0 * (along / width * pi).sin()
      2 => 1.5 * along.abs()
      3 => if along < 0.0 { 8.0 * height } else { 0.0 }
      else => -max(width * width - along * along - across * across, 0.0).sqrt()
    }

    depth = 10_000.0 + 10.0 * (slope_x * x + slope_y * y + height * detail)
    found = depth + noise * depth / 1000.0 * rng.normal()
    if rng.chance(missing) { 0 } else { found.round().to_int_clamped() }
  }, eye)
}

pub fn picture_of(taken: Scan, voxel: F64 = 1.0) -> Picture {
  var depth_map = DepthMap.new(taken.camera.width, taken.camera.height)
  depth_map.add_rows(taken.encode().last_items(2 * taken.depths.size))
  var cropped = Picture.new(depth_map, taken.camera.lens, taken.unit / voxel)
  cropped.rate_all()
  cropped
}

pub fn view_of(taken: Scan, voxel: F64 = 1.0) -> View {
  view.parse(taken.encode(), voxel) catch scan.Problem(_) { panic("an encoded scan can be read") }
}

pub fn views_of(scans: [Scan], voxel: F64 = 1.0) -> List<View> {
  scans.map(taken => view_of(taken, voxel) catch _ { panic("the tests' shapes are within reach") })
}

// Returns a field with the points from `low` to `high`, whose samples come from a function.
pub fn field_of(low: Point, high: Point, sample_at: fn(Point) -> Sample) -> Field {
  var samples = Map<Point, Sample>()
  grid.each_point(low, high, at => { samples[at] = sample_at(at) })
  field_from(samples)
}

// Random samples around the corner where eight blocks meet, with exact zeros and unknown points
// among them. They make a far more tangled surface than scans would. `spread` is how many points
// they reach from that corner, which is the first point of the block `center`.
pub fn tangle(seed: u64, spread: Int, center: Point = point(0, 0, 0)) -> Map<Point, Sample> {
  var rng = random.new(seed), samples = Map<Point, Sample>()
  unknown_share = F64(rng.below(4)) * 0.04
  values: [Sample; 8] = [-768, -200, -37, -1, 0, 1, 90, 768]
  grid.each_point(point(-spread, -spread, -spread), point(spread, spread, spread), at => {
    if not rng.chance(unknown_share) {
      samples[center.times(block_side).plus(at)] = values[rng.below(values.size)]
    }
  })

  samples
}

pub fn field_from(samples: Map<Point, Sample>) -> Field {
  var by_block = Map<Point, List<(Int, Sample)>>()
  for at, sample in samples {
    (owner, Point { x, y, z }) = at.divide(block_side)
    by_block.get_or_insert(owner, []).push((grid.index_in_block(x, y, z), sample))
  }

  Field.new(by_block.map((at, found) => {
    var block = Block.unknown(at), points = PointSet {}
    for (index, _) in found { points.add(index) }
    block.record(points, found.sorted().map(((_, sample)) => sample))
    block
  }))
}

// A mesh as it's read back from a PLY file.
pub data Model { vertices: List<Vec3<F64>>, triangles: List<[Size; 3]> }

// The normal's length is twice the triangle's area.
pub fn Model.normal(self, triangle: [Size; 3]) -> Vec3<F64> {
  [a, b, c] = map_three(triangle, number => @vertices[number])
  (b - a).cross(c - a)
}

pub fn read_ply(file: [u8]) -> Model {
  (header, some(body)) = file.cut_bytes("end_header\n") else panic("the header has no end")
  counts = header.lines()
    .filter_map(line => line.strip_prefix("element "))
    .filter_map(element => element.words().last()?.to_int())
  [vertex_count, triangle_count] = counts else panic("there aren't two elements")
  (vertices, faces) = (body[..12 * vertex_count], body[12 * vertex_count..])
  if faces.size != 13 * triangle_count { panic("the file has the wrong size") }
  Model {
    vertices: vertices.chunks(12).map(record => {
      [x, y, z] = map_three([0, 4, 8], at => F64(F32.from_bits(record.load_le32(at))))
      vec3(x, y, z)
    }),
    triangles: faces.chunks(13).map(record => {
      if record[0] != 3 { panic("a face isn't a triangle") }
      map_three([1, 5, 9], at => Size(record.load_le32(at)))
    }),
  }
}

pub fn map_three<T, U>(items: [T; 3], f: fn(T) -> U) -> [U; 3] {
  [f(items[0]), f(items[1]), f(items[2])]
}
