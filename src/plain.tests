// The plain version of the whole job, which states its rules in the order that a run applies them.
//
// It asks every scan about every point, one at a time, and skips nothing. Its floats are rounded in
// the same order as the real one's, so the two have to agree to the last bit. It has its own sums,
// tetrahedra and vertices, so that no slip in the real ones can change both sides.
import vectors { Vec3, vec3 }
import ./bounds { Bounds }
import ./grid { Point, Voxel, point }
import ./mesh { RimEdge, Vertex }
import ./scan { Camera, Scan }
import ./score { Score }
import ./tally { MinScans, Reading, Sample, Vote }
import ./testing/meshes { Flat, map_three }

// Returns the scan that `--shrink n` stands for.
pub fn shrunk(scan: Scan, n: Int) -> Scan {
  var camera = scan.camera, depths = List<u16>()
  (camera.width, camera.height) = (camera.width / n, camera.height / n)
  camera.lens.focal_x /= F64(n)
  camera.lens.focal_y /= F64(n)
  camera.lens.center_x = (camera.lens.center_x - F64(n - 1) / 2.0) / F64(n)
  camera.lens.center_y = (camera.lens.center_y - F64(n - 1) / 2.0) / F64(n)

  var squares = List.filled(camera.width * camera.height, List<u16>())
  for at, depth in scan.depths {
    (column, row) = (at % scan.camera.width / n, at / scan.camera.width / n)
    if depth != 0 and column < camera.width and row < camera.height {
      squares[row * camera.width + column].push(depth)
    }
  }

  for found in squares {
    depths.push(if 2 * found.size > n * n { found.sorted()[(found.size - 1) / 2] } else { 0 })
  }

  Scan { camera, unit: scan.unit, depths }
}

fn corner_depths(scan: Scan, column: Int, row: Int) -> [F32; 4] {
  upper = scan.depths[row * scan.camera.width + column..]
  lower = upper[scan.camera.width..]
  [F32(upper[0]), F32(upper[1]), F32(lower[0]), F32(lower[1])]
}

// Returns the facing of the patch whose top left pixel is here, or 0 if it isn't evidence.
pub fn facing(scan: Scan, voxel: Voxel, column: Int, row: Int) -> u8 {
  lens = scan.camera.lens
  [a, b, c, d] = corner_depths(scan, column, row)
  if a == 0.0 or b == 0.0 or c == 0.0 or d == 0.0 { return 0 }

  depth = (a + b + c + d) / 4.0
  if depth > F32(8.0 * min(lens.focal_x, lens.focal_y) / (scan.unit / voxel)) { return 0 }

  ray = lens.ray(F64(column) + 0.5, F64(row) + 0.5).to_f32()
  first = steepness(ray, depth, (b - a) * F32(lens.focal_x), (c - a) * F32(lens.focal_y))
  second = steepness(ray, depth, (d - c) * F32(lens.focal_x), (d - b) * F32(lens.focal_y))
  cosine = depth / ((if first > second { first } else { second }) * ray.length_squared()).sqrt()
  if cosine >= 0.3 { u8((cosine * 255.0 + 0.5).to_int_clamped(0, 255)) } else { 0 }
}

fn steepness(ray: Vec3<F32>, depth: F32, slope_x: F32, slope_y: F32) -> F32 {
  vec3(-slope_x, -slope_y, depth + ray.x * slope_x + ray.y * slope_y).length_squared()
}

// Returns how many of a scan's patches have four readings, and how many of those are too steep.
pub fn count_patches(scan: Scan) -> (Int, Int) {
  var whole = 0, steep = 0
  for row in 0..scan.camera.height - 1 {
    for column in 0..scan.camera.width - 1 {
      if corner_depths(scan, column, row).has(0.0) { continue }

      // At the largest voxel, no patch is dropped for its width.
      whole += 1
      if facing(scan, 1000.0, column, row) == 0 { steep += 1 }
    }
  }

  (whole, steep)
}

// Returns how many of a scan's patches have four readings, and pixels over 1.25 voxels apart.
pub fn count_coarse(scan: Scan, voxel: Voxel) -> Int {
  Camera { lens, width, height, .. } = scan.camera
  var count = 0
  for row in 0..height - 1 {
    for column in 0..width - 1 {
      depths = corner_depths(scan, column, row)
      gap = F64(depths.sum()) / 4.0 * scan.unit / min(lens.focal_x, lens.focal_y)
      if not depths.has(0.0) and gap > 1.25 * voxel { count += 1 }
    }
  }

  count
}

// Calls `visit` with each point from `low` to `high` that's in line with a patch that's evidence,
// how many voxels it's in front of that patch, and the patch's facing.
fn each_in_sight(scan: Scan, voxel: Voxel, low: Point, high: Point, visit: fn(Point, F32, F32)) {
  Camera { lens, pose, width, height } = scan.camera
  to_scanner = (pose.linear.inverse() else panic("a pose is a rotation")).to_f32()
  eye = (pose.at / voxel).to_f32()
  grid.each_point(low, high, at => {
    seen = to_scanner.apply(at.to_vector().to_f32() - eye)
    ray = vec3(seen.x / seen.z, seen.y / seen.z, 1.0)
    x = ray.x * F32(lens.focal_x) + F32(lens.center_x)
    y = ray.y * F32(lens.focal_y) + F32(lens.center_y)
    if not (seen.z > 0.0 and 0.0 <= x < F32(width - 1) and 0.0 <= y < F32(height - 1)) { return }

    (column, row) = (x.to_int_clamped(), y.to_int_clamped())
    [a, b, c, d] = corner_depths(scan, column, row)
    (upper, lower) = (a + (b - a) * (x - F32(column)), c + (d - c) * (x - F32(column)))
    depth = (upper + (lower - upper) * (y - F32(row))) * F32(scan.unit / voxel)
    rating = F32(facing(scan, voxel, column, row))
    distance = (depth - seen.z) * ray.length_squared().sqrt() * rating * (1.0 / 255.0)
    if rating != 0.0 { visit(at, distance, rating) }
  })
}

// Calls `visit` with each point from `low` to `high` that the scan has a reading for.
pub fn each_reading(scan: Scan, voxel: Voxel, low: Point, high: Point, visit: fn(Point, Reading)) {
  each_in_sight(scan, voxel, low, high, (at, distance, rating) => {
    if not (-2.0 < distance < 3.0) { return }

    trust = ((distance + 1.5) * 32.0).clamp(0.0, 32.0)
    visit(at, Reading {
      distance: i32((distance * 256.0).to_int_clamped()),
      weight: i32(max((rating * trust).to_int_clamped(), 1)),
    })
  })
}

// Scans whose readings are all for points that are within `spread` of `center` along each axis.
pub data Scene {
  scans: List<Scan>,
  voxel: Voxel,
  min_scans: MinScans,
  center: Point = point(0, 0, 0),
  spread: Int,
}

// Returns the readings of each point that enough scans measured.
pub fn Scene.evidence(self) -> Map<Point, List<Reading>> {
  corner = point(@spread, @spread, @spread)
  (low, high) = (@center.plus(corner.times(-1)), @center.plus(corner))
  var readings = Map<Point, List<Reading>>()
  for each in @scans {
    each_reading(each, @voxel, low, high, (at, found) => readings.get_or_insert(at, []).push(found))
  }

  readings.retain((_, found) => {
    witnesses = found.filter(each => each.distance > -256)
    if average(found) < 0 { return found.size >= @min_scans }
    if average(found) <= 512 { return witnesses.size >= @min_scans }
    witnesses.count(each => each.distance <= 512) >= @min_scans
  })

  readings
}

fn average(readings: [Reading]) -> Sample {
  total = readings.sum(each => Int(each.distance) * Int(each.weight))
  i16(total / readings.sum(each => Int(each.weight)))
}

pub fn sample_of(readings: [Reading]) -> Sample { min(average(readings), 512) }

// True if some scan has the point right beside the surface.
pub fn is_anchored(readings: [Reading]) -> Bool {
  (low, high) = if average(readings) < 0 { (-160, 224) } else { (0, 160) }
  readings.any(each => low <= each.distance <= high)
}

// Returns the known points. An inside one isn't if it's next to an outside one, and neither of them
// is anchored.
pub fn Scene.samples(self) -> Map<Point, Sample> {
  evidence = @evidence()
  var samples = Map.of_pairs(evidence.map((at, found) => (at, sample_of(found))))
  unanchored = evidence.filter_map((at, found) => if is_anchored(found) { none } else { some(at) })
  open_air = Set.of(unanchored.filter(at => sample_at(samples, at) >= 0))
  steps = [point(1, 0, 0), point(0, 1, 0), point(0, 0, 1)].flat_map(axis => [axis, axis.times(-1)])
  false_metal = Set.of(unanchored.filter(at => {
    not open_air.has(at) and steps.any(step => open_air.has(at.plus(step)))
  }))

  samples.retain((at, _) => not false_metal.has(at))
  samples
}

fn sample_at(samples: Map<Point, Sample>, at: Point) -> Sample {
  samples.get(at) else panic("a known cube's corners are known")
}

// Returns the set of a cube's corners that are inside, or none if one of them is unknown.
pub fn inside_corners(samples: Map<Point, Sample>, cube: Point) -> Int? {
  var inside = 0
  for corner in 0..8 {
    at = cube.plus(point(corner & 1, (corner >> 1) & 1, corner >> 2))
    if (try samples.get(at)) < 0 { inside += 1 << corner }
  }

  inside
}

// Returns the cubes that would get triangles, and are within a box's faces.
pub fn cut_cubes(samples: Map<Point, Sample>, faces: Bounds) -> List<Point> {
  Bounds { low, high } = faces
  samples.keys().filter(cube => {
    low.x <= cube.x < high.x
      and low.y <= cube.y < high.y
      and low.z <= cube.z < high.z
      and inside_corners(samples, cube) is some(1..=254)
  })
}

fn corners_of(cube: Point) -> List<Point> {
  List.filled_by(8, corner => cube.plus(point(corner & 1, (corner >> 1) & 1, corner >> 2)))
}

pub fn vote(scan: Scan, voxel: Voxel, at: Point) -> Vote {
  var cast = Vote.abstain
  each_in_sight(scan, voxel, at, at, (_, distance, _) => {
    if distance >= 3.0 { cast = :against } else if distance > -2.0 { cast = :in_favor }
  })

  cast
}

// Returns each scan's vote at each of the cubes' corners that's inside the part.
pub fn Scene.votes(self, samples: Map<Point, Sample>, cubes: [Point]) -> Map<Point, List<Vote>> {
  points = Set.of(cubes.flat_map(corners_of)).keys().filter(at => sample_at(samples, at) < 0)
  Map.of(points, at => (at, @scans.map(each => vote(each, @voxel, at))))
}

fn is_outvoted(votes: [Vote]) -> Bool {
  votes.count(each => each == :against) > votes.count(each => each == :in_favor)
}

// Returns the cubes that have no outvoted corner.
pub fn standing(cubes: [Point], votes: Map<Point, List<Vote>>) -> List<Point> {
  cubes.filter(
    cube => not corners_of(cube).any(at => votes.get(at) is some(cast) and is_outvoted(cast))
  )
}

pub fn score_of(votes: Map<Point, List<Vote>>, voter: Size) -> Score {
  Score {
    votes: votes.count((_, cast) => cast[voter] != :abstain),
    lost: votes.count((_, cast) => {
      cast[voter] == :in_favor and is_outvoted(cast)
        or cast[voter] == :against and not is_outvoted(cast)
    }),
  }
}

// The grid points at an edge's ends, with the lower one first.
type Edge = (Point, Point)

// Returns a cube's triangles, or no triangles if one of its corners is unknown. Each tetrahedron is
// a walk from its lowest corner to its highest, which takes the three axes in some order.
pub fn triangles_in(samples: Map<Point, Sample>, cube: Point) -> List<[Edge; 3]> {
  var triangles = List<[Edge; 3]>()
  if inside_corners(samples, cube) is none | some(0) | some(255) { return triangles }

  axes = [point(1, 0, 0), point(0, 1, 0), point(0, 0, 1)]
  for first in axes {
    for second in axes.filter(axis => axis != first) {
      corners = [cube, cube.plus(first), cube.plus(first).plus(second), cube.plus(point(1, 1, 1))]
      inner = corners.filter(at => sample_at(samples, at) < 0)
      outline = cross_section(inner, corners.filter(at => not inner.has(at)))
      for at in 2..outline.size {
        triangles.push(facing_away([outline[0], outline[at - 1], outline[at]], inner[0]))
      }
    }
  }

  triangles
}

// Returns the edges from a tetrahedron's inside corners to its outside ones, in order around it.
fn cross_section(inner: [Point], outer: [Point]) -> List<Edge> {
  var edges =
    inner.flat_map(from => outer.map(to => if from < to { (from, to) } else { (to, from) }))
  if edges.size == 4 { edges.swap(2, 3) }
  edges
}

fn facing_away(triangle: [Edge; 3], behind: Point) -> [Edge; 3] {
  [a, b, c] = map_three(triangle, ((from, to)) => from.plus(to).to_vector() / 2.0)
  is_away = (b - a).cross(c - a).dot(a - behind.to_vector()) > 0.0
  if is_away { triangle } else { [triangle[0], triangle[2], triangle[1]] }
}

// Returns the position of an edge's vertex, in 256ths of a voxel.
pub fn position_on(samples: Map<Point, Sample>, edge: Edge) -> Point {
  (from, to) = edge
  steps = Int(crossing(sample_at(samples, from), sample_at(samples, to)))
  from.times(256 - steps).plus(to.times(steps))
}

pub fn crossing(start: Sample, end: Sample) -> u8 {
  (near, far) = (Int(start).abs(), Int(end).abs())
  u8(((near * 256 + (near + far) / 2) / (near + far)).clamp(1, 255))
}

// The file lists vertices and triangles by block, and then by z, y and x.
fn file_order(at: Point) -> (Point, Point) {
  (point(at.x.floor_div(8), at.y.floor_div(8), at.z.floor_div(8)), point(at.z, at.y, at.x))
}

pub fn triangulate(samples: Map<Point, Sample>) -> Flat {
  triangulate_cubes(samples, samples.keys())
}

pub fn triangulate_cubes(samples: Map<Point, Sample>, cubes: [Point]) -> Flat {
  triangles = cubes.sorted_by(file_order).flat_map(cube => triangles_in(samples, cube))
  edges = Set.of(triangles.flat_map(triangle => triangle))
    .keys()
    .sorted_by(((from, to)) => (file_order(from), point(to.z, to.y, to.x)))

  var flat = Flat { vertices: edges.map(edge => position_on(samples, edge)) }
  var numbers = Map<Edge, Size>()
  for number, edge in edges { numbers[edge] = number }
  flat.triangles = triangles.map(triangle => {
    map_three(triangle, edge => numbers.get(edge) else panic("each edge was given a number"))
  })

  // The rim is each side that no triangle has the other way around.
  turns = flat.triangles.flat_map(([a, b, c]) => [[a, b, c], [b, c, a], [c, a, b]])
  sides = Set.of(turns.map(([from, to, _]) => (from, to)))
  flat.rim = turns.filter(([from, to, _]) => not sides.has((to, from))).map(turn => {
    [from, to, opposite] =
      map_three(turn, number => Vertex { number, position: flat.vertices[number] })
    RimEdge { from, to, opposite }
  })

  flat
}
