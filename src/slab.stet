// Rules out a side of the surface for most of a block's points, without measuring them.
//
// A point's average is inside only if some scan has it behind what that scan saw, and outside only
// if some scan has it in front. So take any direction as up, and find the highest and the lowest
// pixels that the scans saw near the block. No point above that slab is inside, and none below it
// is outside. Any direction gives the right mesh, and the surface's normal gives the thinnest slab.
import masks
import vectors { Vec3, vec3 }
import cpu/simd512
import extra/space { Mat3 }
import ./block { Sides }
import ./grid { Point, block_side, point }
import ./picture { Picture, lanes, larger, max_pixel_gap, min_facing, smaller }
import ./tally { band }
import ./view { View }

// How far a block's first and last points are from its middle, along each axis.
const half_side = F64(block_side - 1) / 2.0

// No reading is for a point that's farther than this along its ray from the surface.
const ray_band = F64(band) / min_facing

// The depths at a patch's corners differ by at most this many times the gap between its pixels.
// A steeper one isn't evidence.
const max_rise = 1.42 / min_facing

// A step of depth that's smaller than this many voxels counts as this, so that a number of steps
// always fits in an F32. That moves no pixel by as much as rounding does.
const min_unit = 1e-20

// Heights are along `up`, from the block's middle.
pub data Slab { up: Vec3<F64>, bottom: F64, top: F64 }

// Returns none if no scan has a reading in the block. Drops the visitors that certainly have none.
pub simd fn find(views: [View], block: Point, edit visitors: List<u32>) -> Slab? {
  simd512.enable()
  middle = block.times(block_side).to_vector() + vec3(half_side, half_side, half_side)
  windows = visitors.map(index => Window.new(views[index], middle))
  up = guess_normal(views, visitors, windows)
  var bottom = F64.infinity(), top = -F64.infinity(), kept = 0
  for at, window in windows {
    next = min(at + 1, windows.size - 1)
    ahead = windows[next].pixels(views[visitors[next]].picture)
    (low, high) = window.heights(views[visitors[at]], middle, up, ahead) else continue
    (bottom, top) = (min(bottom, low), max(top, high))
    visitors[kept] = visitors[at]
    kept += 1
  }

  visitors.truncate(kept)
  if kept == 0 { none } else { Slab { up, bottom, top } }
}

// Returns the points that may be on each side. Those inside the slab are in both sets.
pub simd fn Slab.sides(self) -> Sides {
  simd512.enable()

  // The margin is for the rounding of these F32s.
  (up, bottom, top) = (@up.to_f32(), F32(@bottom - 0.001), F32(@top + 0.001))
  var sides = Sides {}, along_row = [F32(0); block_side]
  for x in 0..block_side { along_row[x] = up.x * F32(F64(x) - half_side) }
  for z in 0..block_side {
    for y in 0..block_side {
      start = up.y * F32(F64(y) - half_side) + up.z * F32(F64(z) - half_side)
      sides.inside.rows[z * block_side + y] = masks.bitmask_x16(x => start + along_row[x] <= top)
      sides.outside.rows[z * block_side + y] =
        masks.bitmask_x16(x => start + along_row[x] >= bottom)
    }
  }

  sides
}

// The part of a picture that a block is in line with, and the block's range of depths.
data Window {
  left: Size,  // These four are pixels of the picture, and are all in the window.
  right: Size,
  top: Size,
  bottom: Size,
  nearest: F64,
  farthest: F64,
  pixel_gap: F64,  // No patch that has a reading for the block has pixels farther apart than this.
  error: F64,      // Rounding can't move a point farther than this, as it's measured.
}

inline fn Window.new(view: View, middle: Vec3<F64>) -> Window {
  (lens, eye, picture) = (view.camera.lens, view.camera.pose.at, view.picture)
  Mat3 { x: across, y: down, z: ahead } = view.to_scanner.transpose()
  seen = view.to_scanner.apply(middle - eye)
  half_depth = half_side * total(ahead)

  // A patch's middle is at most this much deeper than a point that it has a reading for.
  beyond = ray_band + max_rise * max_pixel_gap
  pixel_gap = (seen.z.abs() + half_depth + beyond) / min(lens.focal_x, lens.focal_y)
  error = 0.02 + 0.02 * pixel_gap + 1e-6 * (total(eye) + total(middle))
  (nearest, farthest) = (seen.z - half_depth - error, seen.z + half_depth + error)

  // A block that's beside the scanner may be in line with any pixel.
  var left = 0, right = picture.width - 1, top = 0, bottom = picture.height - 1
  if nearest > 0.0 {
    (x, y) = (seen.x / seen.z, seen.y / seen.z)
    half_width = (half_side * total(across - ahead * x) + error * (1.0 + x.abs())) / nearest
    half_height = (half_side * total(down - ahead * y) + error * (1.0 + y.abs())) / nearest
    (column, row) = (lens.center_x - F64(picture.left), lens.center_y - F64(picture.top))
    left = ((x - half_width) * lens.focal_x + column).to_int_clamped(0, right)
    right = ((x + half_width) * lens.focal_x + column + 1.0).to_int_clamped(0, right)
    top = ((y - half_height) * lens.focal_y + row).to_int_clamped(0, bottom)
    bottom = ((y + half_height) * lens.focal_y + row + 1.0).to_int_clamped(0, bottom)
  }

  Window { left, right, top, bottom, nearest, farthest, pixel_gap, error }
}

// A window's depths, from its first one, for prefetching.
data Pixels { depths: [u16], stride: picture.Side, last_column: Int }

inline fn Window.pixels(self, whole: Picture) -> Pixels {
  Pixels {
    depths: whole.depths[@top * whole.width + @left..],
    stride: whole.width,
    last_column: @right - @left,
  }
}

inline fn total(vector: Vec3<F64>) -> F64 { vector.x.abs() + vector.y.abs() + vector.z.abs() }

// Returns the height of the lowest point that this scan may have outside, and of the highest that
// it may have inside. Returns none if it has no reading in the block.
inline fn Window.heights(
  self,
  view: View,
  middle: Vec3<F64>,
  up: Vec3<F64>,
  ahead: Pixels,
) -> (F64, F64)? {
  (lens, pose) = (view.camera.lens, view.camera.pose)
  Picture { width, depths, .. } = view.picture

  // A pixel's height is the scanner's, plus its depth times a slope that's linear in the picture.
  tilt = pose.linear.transpose().apply(up)
  (per_column, per_row) = (tilt.x / lens.focal_x, tilt.y / lens.focal_y)
  first = tilt.dot(lens.ray(F64(view.picture.left + @left), F64(view.picture.top + @top)))

  // These are in the scan's own steps. A patch that matters has all of its pixels between them.
  rise = max_rise * @pixel_gap
  unit = max(view.unit, min_unit)
  steps = 1.0 / unit
  (front, back) = (F32((@nearest - rise) * steps), F32((@farthest + rise) * steps))
  near_limit = larger(F32((@nearest - rise - ray_band) * steps), 1.0)
  far_limit = F32((@farthest + rise + ray_band) * steps)

  var lows = [F32.infinity(); lanes], highs = [-F32.infinity(); lanes]
  for column in @left..=@right by lanes {
    var slopes = [F32(0); lanes], near_limits = [F32(0); lanes], fronts = [F32(0); lanes]
    (start, count) = (F32(first + per_column * F64(column - @left)), F32(@right - column))
    for k in 0..lanes {
      slopes[k] = start + F32(per_column) * lane_numbers[k]
      near_limits[k] = if lane_numbers[k] <= count { near_limit } else { F32.infinity() }
      fronts[k] = larger(near_limits[k], front)
    }

    // A cache line has two vectors of depths, and the row may end in one more.
    var drop = F32(0), soon = min((column - @left) * 3 / 2, ahead.last_column)
    for row in @top..=@bottom {
      pixels = depths[row * width + column..][..lanes]
      for k in 0..lanes {
        (depth, slope) = (F32(pixels[k]), F32(per_row).mul_add(drop, slopes[k]))
        hides = (depth >= near_limits[k]) & (depth <= back)
        shows = (depth >= fronts[k]) & (depth <= far_limit)
        highs[k] =
          larger(if hides { slope * larger(depth, front) } else { -F32.infinity() }, highs[k])
        lows[k] =
          smaller(if shows { slope * smaller(depth, back) } else { F32.infinity() }, lows[k])
      }

      ahead.depths.prefetch(soon)
      (drop, soon) = (drop + 1.0, soon +% ahead.stride)
    }
  }

  var low = F32.infinity(), high = -F32.infinity()
  for k in 0..lanes {
    (low, high) = (smaller(lows[k], low), larger(highs[k], high))
  }

  if low == F32.infinity() and high == -F32.infinity() { return none }

  // A ray that rises as it goes has inside points above the surface, and outside ones below it.
  steepest =
    first + max(per_column * F64(@right - @left), 0.0) + max(per_row * F64(@bottom - @top), 0.0)

  // A patch also bulges a little between its corners.
  margin = @error + ray_band * max(steepest, 0.0) + rise * (per_column.abs() + per_row.abs()) / 4.0
  height = (pose.at - middle).dot(up)
  (height + F64(low) * unit - margin, height + F64(high) * unit + margin)
}

const lane_numbers: [F32; lanes] = [
  0.0, 1.0, 2.0, 3.0, 4.0, 5.0, 6.0, 7.0, 8.0, 9.0, 10.0, 11.0, 12.0, 13.0, 14.0, 15.0,
]

// Adds up the normals of the few scans that face the surface best.
inline fn guess_normal(views: [View], visitors: [u32], windows: [Window]) -> Vec3<F64> {
  var sum = Vec3<F64>.zero()
  for at, window in windows { sum += window.normal(views[visitors[at]]) else continue }
  sum.normalize() else vec3(0.0, 0.0, 1.0)
}

// Returns the normal of the surface in the middle of the window. It's longer for a scan that faces
// the surface better.
inline fn Window.normal(self, view: View) -> Vec3<F64>? {
  (column, row) = ((@left + @right) / 2, (@top + @bottom) / 2)
  (wide, high) = ((@right - @left) / 4, (@bottom - @top) / 4)
  across = (try @point_at(view, column + wide, row)) - (try @point_at(view, column - wide, row))
  down = (try @point_at(view, column, row + high)) - (try @point_at(view, column, row - high))
  normal = try down.cross(across).normalize()
  view.camera.pose.linear.apply(normal) * normal.z.powi(8)
}

inline fn Window.point_at(self, view: View, column: Int, row: Int) -> Vec3<F64>? {
  Picture { left, top, width, depths, .. } = view.picture
  depth = F64(depths[row * width + column]) * view.unit
  if depth == 0.0 or depth < @nearest - ray_band or depth > @farthest + ray_band { return none }
  view.camera.lens.ray(F64(left + column), F64(top + row)) * depth
}
