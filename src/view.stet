// A scan that's been placed in the grid, ready to say how far points are from the surface it saw.
import masks
import vectors { vec3 }
import cpu/simd
import extra/space { Affine, Mat3 }
import ./coverage { Cluster }
import ./grid { Point, Voxel, block_side, block_volume, point }
import ./picture { Picture, head_on }
import ./scan { Camera, ScanFile }
import ./tally { Reading, Tally, band, max_distance, steps_per_voxel }

// A scanner can't see behind a surface, where a thin wall may already have ended. So a reading's
// weight falls from `full_trust` to 1 between 0.5 and 1.5 voxels behind, and a scan from the other
// side outweighs it there.
const full_trust = 32.0

// Lengths here are in voxels.
pub type View {
  camera: Camera,
  to_scanner: Mat3<F32>,
  unit: F64,
  picture: Picture,
  pub readonly clusters: List<Cluster>,  // The scan has no reading for a point of any other block.
}

pub fn View.new(file: ScanFile, voxel: Voxel) -> View {
  pose = Affine { ..file.camera.pose, at: file.camera.pose.at / voxel }
  (camera, unit) = (Camera { ..file.camera, pose }, file.unit / voxel)
  to_scanner = pose.linear.inverse() else panic("a pose is a rotation")
  rated = Picture.new(file, unit)
  clusters = coverage.find(camera, unit, rated)
  View { camera, to_scanner: to_scanner.to_f32(), unit, picture: rated, clusters }
}

// Adds this scan's reading of each of a block's points to that point's tally.
pub simd fn View.measure(self, block: Point, edit tallies: [Tally; block_volume]) {
  for z in 0..block_side {
    (distances, weights) = @measure_layer(block.times(block_side).plus(point(0, 0, z)))
    var measured = masks.bitmask_x64(k => weights[k] != 0)
    while measured != 0 {
      k = masks.first_set_bit(measured)
      measured = masks.clear_first_set_bit(measured)
      edit tally = tallies[z * layer_size + k]
      tally = tally.plus(Reading { distance: distances[k], weight: weights[k] })
    }
  }
}

const layer_size = block_side * block_side

// Returns the distances and weights for one layer of a block, which starts at `first`. Each of its
// loops is vectorized.
inline fn View.measure_layer(self, first: Point) -> ([i16; layer_size], [u16; layer_size]) {
  Camera { lens, pose, .. } = @camera
  Picture { width, height, .. } = @picture
  (left, top) = (F32(@picture.left), F32(@picture.top))
  (focal_x, focal_y) = (F32(lens.focal_x), F32(lens.focal_y))
  (center_x, center_y) = (F32(lens.center_x), F32(lens.center_y))
  (columns, rows) = (F32(width - 1), F32(height - 1))
  eye = pose.at.to_f32()
  origin = first.to_vector().to_f32()
  to_scanner = @to_scanner
  unit = F32(@unit)

  // Find the patch that each point is in line with. The picture's border stands in for everything
  // that's out of sight.
  var patches = [u32(0); layer_size], acrosses = [F32(0); layer_size], downs = [F32(0); layer_size]
  var depths = [F32(0); layer_size], ray_lengths = [F32(0); layer_size]
  for k in 0..layer_size {
    seen = to_scanner.apply(origin + vec3(layer_xs[k], layer_ys[k], 0.0) - eye)
    ray = vec3(seen.x / seen.z, seen.y / seen.z, 1.0)
    (x, y) = (ray.x * focal_x + center_x, ray.y * focal_y + center_y)
    (column, row) = (x.floor() - left, y.floor() - top)
    in_sight = (seen.z > 0.0) & (column >= 0.0) & (column < columns) & (row >= 0.0) & (row < rows)
    patch =
      row.to_int_clamped(0, picture.max_side) * width + column.to_int_clamped(0, picture.max_side)
    patches[k] = if in_sight { u32(patch) } else { 0 }
    acrosses[k] = x - x.floor()
    downs[k] = y - y.floor()
    depths[k] = seen.z
    ray_lengths[k] = ray.length_squared().sqrt()
  }

  simd.enable_gathers()
  (pixels, ratings) = (@picture.depths[..], @picture.facings[..])
  last = u32(pixels.size - width - 4)
  var uppers = [u32(0); layer_size], lowers = [u32(0); layer_size], facings = [u32(0); layer_size]
  for k in 0..layer_size {
    // The limit changes no patch. It shows the compiler the range, as a guard would stop the
    // gather.
    patch = Int(min(patches[k], last))
    uppers[k] = u32(pixels[patch]) | (u32(pixels[patch + 1]) << 16)
    lowers[k] = u32(pixels[patch + width]) | (u32(pixels[patch + width + 1]) << 16)
    facings[k] = ratings.load_le32(patch) & 0xff
  }

  var distances = [i16(0); layer_size], weights = [u16(0); layer_size]
  for k in 0..layer_size {
    upper = mix(F32(uppers[k] & 0xffff), F32(uppers[k] >> 16), acrosses[k])
    lower = mix(F32(lowers[k] & 0xffff), F32(lowers[k] >> 16), acrosses[k])
    along_ray = (mix(upper, lower, downs[k]) * unit - depths[k]) * ray_lengths[k]
    facing = F32(facings[k])
    distance = along_ray * facing * (1.0 / head_on)
    trust = ((distance + 1.5) * full_trust).clamp(1.0, full_trust)
    weight = if distance.abs() < band { facing * trust } else { 0.0 }
    distances[k] = i16((distance * steps_per_voxel).to_int_clamped(-max_distance, max_distance))
    weights[k] = u16(weight.to_int_clamped(0, 65_535))
  }

  (distances, weights)
}

const layer_xs = layer_of(k => k % block_side)
const layer_ys = layer_of(k => k / block_side)

fn layer_of(coordinate: fn(Int) -> Int) -> [F32; layer_size] {
  var layer = [F32(0); layer_size]
  for k in 0..layer_size { layer[k] = F32(coordinate(k)) }
  layer
}

inline fn mix(from: F32, to: F32, fraction: F32) -> F32 { from + (to - from) * fraction }
