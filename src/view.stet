// A scan that's been placed in the grid, ready to say how far points are from the surface it saw.
//
// A *patch* is the piece of surface between four neighboring pixels, and has the index of the top
// left one. Only patches are evidence, so a lone pixel counts for nothing.
import masks
import vectors { Vec3, vec3 }
import cpu/simd
import extra/space { Affine, Mat3 }
import ./grid { Point, Voxel, block_side, block_volume, point }
import ./scan { Camera, Scan }
import ./tally { Reading, Tally, band, max_distance, steps_per_voxel }

// A patch's facing is the cosine of its angle to the scanner's ray, from 0 to this.
const head_on = 255.0

// A patch that's tilted past this cosine, about 73 degrees, isn't trusted. That also rules out the
// false patches that join a near edge to whatever is behind it.
const min_facing = 0.3

// Nor is one whose pixels are more than this many voxels apart, since most of it would be a guess.
const max_pixel_gap = 8.0

// A scanner can't see behind a surface, where a thin wall may already have ended. So a reading's
// weight falls from `full_trust` to 1 between 0.5 and 1.5 voxels behind, and a scan from the other
// side outweighs it there.
const full_trust = 32.0

// More voxels than the rounding of F32s can move a point within the grid's reach.
const rounding_slack = 0.25

// A depth and its patch's facing, in one word that a vector can gather. The facing is 0 if the
// patch isn't evidence.
type Pixel = u32

inline fn pack(depth: u16, facing: u8) -> Pixel { u32(depth) | (u32(facing) << 16) }
inline fn depth_of(pixel: Pixel) -> i32 { i32(pixel & 0xffff) }
inline fn facing_of(pixel: Pixel) -> i32 { i32(pixel >> 16) }

// Lengths here are in voxels. The pixels are padded, so that even the last has four corners to
// read.
pub type View {
  camera: Camera,
  to_scanner: Mat3<F32>,
  unit: F64,
  pixels: List<Pixel>,
  pub readonly blocks: List<Point>,  // The scan has no reading for a point of any other block.
} where pixels.size == camera.width * camera.height + camera.width + 1

// The scanner, or something that it saw, is beyond the grid's reach.
pub type OutOfReach {}

pub fn View.new(take scan: Scan, voxel: Voxel) -> View {
  Scan { camera, unit, depths } = take scan
  eye = camera.pose.at / voxel
  if not is_in_reach(eye) { fail OutOfReach {} }
  to_scanner = camera.pose.linear.inverse() else panic("a pose is a rotation")
  var view = View {
    camera: Camera { ..camera, pose: Affine { ..camera.pose, at: eye } },
    to_scanner: to_scanner.to_f32(),
    unit: unit / voxel,
    pixels: rate_patches(camera, unit / voxel, depths),
    blocks: [],
  }

  view.blocks = view.find_blocks()
  view
}

inline fn is_in_reach(position: Vec3<F64>) -> Bool {
  limit = F64(grid.reach)
  position.x.abs() <= limit and position.y.abs() <= limit and position.z.abs() <= limit
}

fn rate_patches(camera: Camera, unit: F64, depths: [u16]) -> List<Pixel> {
  Camera { lens, width, height, .. } = camera
  max_depth = F32(max_pixel_gap * min(lens.focal_x, lens.focal_y) / unit)
  ray_xs = List.filled_by(width - 1, column => F32(lens.ray(F64(column) + 0.5, 0.0).x))
  var pixels = List.filled(depths.size + width + 1, Pixel(0))
  for index, depth in depths { pixels[index] = pack(depth, 0) }
  for row in 0..height - 1 {
    ray_y = F32(lens.ray(0.0, F64(row) + 0.5).y)
    upper = depths.chunk(row, width)
    lower = depths.chunk(row + 1, width)
    rate_row(lens, max_depth, ray_xs, ray_y, upper, lower, edit pixels.chunk(row, width))
  }

  pixels
}

simd fn rate_row(
  lens: scan.Lens,
  max_depth: F32,
  ray_xs: [F32],
  ray_y: F32,
  upper: [u16],
  lower: [u16],
  edit pixels: [Pixel],
) {
  require upper.size == ray_xs.size + 1, lower.size == upper.size, pixels.size == upper.size

  (focal_x, focal_y) = (F32(lens.focal_x), F32(lens.focal_y))
  for at in 0..ray_xs.size {
    (a, b, c, d) = (F32(upper[at]), F32(upper[at + 1]), F32(lower[at]), F32(lower[at + 1]))
    depth = (a + b + c + d) / 4.0
    ray = vec3(ray_xs[at], ray_y, 1.0)

    // The patch is two triangles, and is rated by the steeper.
    steepness = larger(
      normal(ray, depth, (b - a) * focal_x, (c - a) * focal_y).length_squared(),
      normal(ray, depth, (d - c) * focal_x, (d - b) * focal_y).length_squared(),
    )

    facing = depth / (steepness * ray.length_squared()).sqrt()
    is_evidence = (a * b * c * d > 0.0) & (facing >= min_facing) & (depth <= max_depth)
    rounded = u8((facing * head_on + 0.5).to_int_clamped(0, 255))
    pixels[at] = pack(upper[at], if is_evidence { rounded } else { 0 })
  }
}

// Returns the normal of a surface whose depth has these slopes against the ray's x and y. It's
// scaled so that its dot product with the ray is the depth.
inline fn normal(ray: Vec3<F32>, depth: F32, slope_x: F32, slope_y: F32) -> Vec3<F32> {
  vec3(-slope_x, -slope_y, depth + ray.x * slope_x + ray.y * slope_y)
}

inline fn larger(a: F32, b: F32) -> F32 {
  if a > b { a } else { b }
}

fn View.find_blocks(self) -> List<Point> {
  // Nearby patches mostly touch the same blocks, so a small cache spares the Set most of them.
  var found = Set<Point>(), recent = List<Point?>.filled(1 << 12, none)
  for row in 0..@camera.height - 1 {
    for column in 0..@camera.width - 1 {
      if facing_of(@pixels[row * @camera.width + column]) == 0 { continue }
      (low, high) = @box_around(column, row)
      if not is_in_reach(low) or not is_in_reach(high) { fail OutOfReach {} }
      grid.each_point(block_of(low), block_of(high), block => {
        edit slot = recent[(block.x & 15) | ((block.y & 15) << 4) | ((block.z & 15) << 8)]
        if slot == block { return }
        slot = block
        found.add(block)
      })
    }
  }

  found.keys()
}

// Returns the low and high corners of a box around all the points that a patch gives a reading for.
inline fn View.box_around(self, column: Int, row: Int) -> (Vec3<F64>, Vec3<F64>) {
  Camera { lens, pose, width, .. } = @camera
  patch = row * width + column
  (a, b) = (depth_of(@pixels[patch]), depth_of(@pixels[patch + 1]))
  (c, d) = (depth_of(@pixels[patch + width]), depth_of(@pixels[patch + width + 1]))

  // The band takes up the most depth along the shortest of the rays that pass through the patch.
  middle = lens.ray(F64(column) + 0.5, F64(row) + 0.5)
  shortest = max(middle.length() - 1.0 / min(lens.focal_x, lens.focal_y), 1.0)
  band_depth = band * head_on / (F64(facing_of(@pixels[patch])) * shortest)
  nearest = F64(min(min(a, b), min(c, d))) * @unit - band_depth
  farthest = F64(max(max(a, b), max(c, d))) * @unit + band_depth

  ray = pose.transform_vector(middle)
  (start, end) = (pose.at + ray * nearest, pose.at + ray * farthest)
  half_pixel = (pose.linear.x.abs() / lens.focal_x + pose.linear.y.abs() / lens.focal_y) / 2.0
  margin = half_pixel * farthest + vec3(1.0, 1.0, 1.0) * rounding_slack
  (start.min(end) - margin, start.max(end) + margin)
}

inline fn block_of(position: Vec3<F64>) -> Point {
  whole = (position / block_side).map(F64.floor)
  point(whole.x.to_int_clamped(), whole.y.to_int_clamped(), whole.z.to_int_clamped())
}

// Adds this scan's reading of each of a block's points to that point's tally.
pub simd fn View.measure(self, block: Point, edit tallies: [Tally; block_volume]) {
  for z in 0..block_side {
    (distances, weights) = @measure_layer(block.times(block_side).plus(point(0, 0, z)))
    var measured = masks.bitmask_x64(k => weights[k] != 0)
    while measured != 0 {
      k = masks.first_set_bit(measured)
      measured = masks.clear_first_set_bit(measured)
      edit tally = tallies[z * layer_size + k]
      tally = tally.plus(Reading { distance: distances[k], weight: weights[k] })
    }
  }
}

const layer_size = block_side * block_side

// Returns the distances and weights for one layer of a block, which starts at `first`. Each of its
// loops is vectorized.
inline fn View.measure_layer(self, first: Point) -> ([i16; layer_size], [u16; layer_size]) {
  Camera { lens, pose, width, height } = @camera
  (focal_x, focal_y) = (F32(lens.focal_x), F32(lens.focal_y))
  (center_x, center_y) = (F32(lens.center_x), F32(lens.center_y))
  (columns, rows) = (F32(width - 1), F32(height - 1))
  eye = pose.at.to_f32()
  origin = first.to_vector().to_f32()
  to_scanner = @to_scanner
  unit = F32(@unit)

  // Find the patch that each point is in line with. The last pixel has no patch, so it stands in
  // for everything that's out of sight.
  var patches = [i32(0); layer_size], acrosses = [F32(0); layer_size], downs = [F32(0); layer_size]
  var depths = [F32(0); layer_size], ray_lengths = [F32(0); layer_size]
  for k in 0..layer_size {
    seen = to_scanner.apply(origin + vec3(layer_xs[k], layer_ys[k], 0.0) - eye)
    ray = vec3(seen.x / seen.z, seen.y / seen.z, 1.0)
    (x, y) = (ray.x * focal_x + center_x, ray.y * focal_y + center_y)
    in_sight = (seen.z > 0.0) & (x >= 0.0) & (x < columns) & (y >= 0.0) & (y < rows)
    column = i32((if in_sight { x } else { columns }).to_int_clamped(0, scan.max_side - 1))
    row = i32((if in_sight { y } else { rows }).to_int_clamped(0, scan.max_side - 1))
    patches[k] = row * i32(width) + column
    acrosses[k] = x - F32(column)
    downs[k] = y - F32(row)
    depths[k] = seen.z
    ray_lengths[k] = ray.length_squared().sqrt()
  }

  simd.enable_gathers()
  pixels = @pixels[..]
  last = i32(pixels.size - width - 2)
  var corners = [[Pixel(0); layer_size]; 4]
  for k in 0..layer_size {
    // The clamp changes no patch. It shows the compiler the range, as a guard would stop the
    // gather.
    patch = patches[k].clamp(0, last)
    corners[0][k] = pixels[Int(patch)]
    corners[1][k] = pixels[Int(patch + 1)]
    corners[2][k] = pixels[Int(patch + i32(width))]
    corners[3][k] = pixels[Int(patch + i32(width) + 1)]
  }

  var distances = [i16(0); layer_size], weights = [u16(0); layer_size]
  for k in 0..layer_size {
    upper = mix(F32(depth_of(corners[0][k])), F32(depth_of(corners[1][k])), acrosses[k])
    lower = mix(F32(depth_of(corners[2][k])), F32(depth_of(corners[3][k])), acrosses[k])
    along_ray = (mix(upper, lower, downs[k]) * unit - depths[k]) * ray_lengths[k]
    facing = F32(facing_of(corners[0][k]))
    distance = along_ray * facing * (1.0 / head_on)
    trust = ((distance + 1.5) * full_trust).clamp(1.0, full_trust)
    weight = if distance.abs() < band { facing * trust } else { 0.0 }
    distances[k] = i16((distance * steps_per_voxel).to_int_clamped(-max_distance, max_distance))
    weights[k] = u16(weight.to_int_clamped(0, 65_535))
  }

  (distances, weights)
}

const layer_xs = layer_of(k => k % block_side)
const layer_ys = layer_of(k => k / block_side)

fn layer_of(coordinate: fn(Int) -> Int) -> [F32; layer_size] {
  var layer = [F32(0); layer_size]
  for k in 0..layer_size { layer[k] = F32(coordinate(k)) }
  layer
}

inline fn mix(from: F32, to: F32, fraction: F32) -> F32 { from + (to - from) * fraction }
