// What one scan saw in line with one block, and how high and how low that goes.
import vectors { Vec3 }
import extra/space { Mat3 }
import ./grid { block_side }
import ./picture { Picture, larger, max_pixel_gap, max_rise, min_facing, smaller }
import ./relief { Relief }
import ./simd_width { lanes }
import ./tally { band }
import ./view { View }

// How far a block's first and last points are from its middle, along each axis.
pub const half_side = F64(block_side - 1) / 2.0

// No reading is for a point that's farther than this along its ray from the surface.
const ray_band = F64(band) / min_facing

// A step of depth that's smaller than this many voxels counts as this, so that a number of steps
// always fits in an F32. That moves no pixel by as much as rounding does.
const min_unit = 1e-20

// The part of a picture that a block is in line with, and the block's range of depths.
pub type Window {
  left: Size,  // These four are pixels of the picture, and are all in the window.
  right: Size,
  top: Size,
  bottom: Size,
  nearest: F64,
  farthest: F64,
  pixel_gap: F64,  // No patch that has a reading for the block has pixels farther apart than this.
  error: F64,      // Rounding can't move a point farther than this, as it's measured.
}

pub inline fn Window.new(view: View, middle: Vec3<F64>) -> Window {
  (lens, eye, picture) = (view.camera.lens, view.camera.pose.at, view.picture)
  Mat3 { x: across, y: down, z: ahead } = view.to_scanner.transpose()
  seen = view.to_scanner.apply(middle - eye)
  half_depth = half_side * total(ahead)

  // A patch's middle is at most this much deeper than a point that it has a reading for.
  beyond = ray_band + max_rise * max_pixel_gap
  pixel_gap = (seen.z.abs() + half_depth + beyond) / min(lens.focal_x, lens.focal_y)
  error = 0.02 + 0.02 * pixel_gap + 1e-6 * (total(eye) + total(middle))
  (nearest, farthest) = (seen.z - half_depth - error, seen.z + half_depth + error)

  // A block that's beside the scanner may be in line with any pixel.
  var left = 0, right = picture.width - 1, top = 0, bottom = picture.height - 1
  if nearest > 0.0 {
    (x, y) = (seen.x / seen.z, seen.y / seen.z)
    half_width = (half_side * total(across - ahead * x) + error * (1.0 + x.abs())) / nearest
    half_height = (half_side * total(down - ahead * y) + error * (1.0 + y.abs())) / nearest
    (column, row) = (lens.center_x - F64(picture.left), lens.center_y - F64(picture.top))
    left = ((x - half_width) * lens.focal_x + column).to_int_clamped(0, right)
    right = ((x + half_width) * lens.focal_x + column + 1.0).to_int_clamped(0, right)
    top = ((y - half_height) * lens.focal_y + row).to_int_clamped(0, bottom)
    bottom = ((y + half_height) * lens.focal_y + row + 1.0).to_int_clamped(0, bottom)
  }

  Window { left, right, top, bottom, nearest, farthest, pixel_gap, error }
}

inline fn total(vector: Vec3<F64>) -> F64 { vector.x.abs() + vector.y.abs() + vector.z.abs() }

// The lists that `heights` will read for a later window, from its first pixel or cell.
pub type Upcoming { nearest: [u16], farthest: [u16], stride: Size, last_column: Int }

pub inline fn Window.upcoming(self, view: View) -> Upcoming {
  if view.relief is some(relief) {
    shift = relief.side.trailing_zeros()
    first = min(@top >> shift, relief.height - 1) * relief.width + (@left >> shift)
    return Upcoming {
      nearest: relief.cells.nearest[first..],
      farthest: relief.cells.farthest[first..],
      stride: relief.width,
      last_column: (@right >> shift) - (@left >> shift),
    }
  }

  depths = view.picture.depths[@top * view.picture.width + @left..]
  Upcoming {
    nearest: depths,
    farthest: depths,
    stride: view.picture.width,
    last_column: @right - @left,
  }
}

// Returns where to start prefetching, during the pass over the columns that start here. A cache
// line has two vectors of depths, and a row may end in one more.
inline fn Upcoming.first_for(self, column: Int) -> Int { min(2 * column, @last_column) }

// Returns the height of the lowest point that this scan may have outside, and of the highest that
// it may have inside. Returns none if it has no reading in the block.
pub inline fn Window.heights(
  self,
  view: View,
  middle: Vec3<F64>,
  up: Vec3<F64>,
  upcoming: Upcoming,
) -> (F64, F64)? {
  (lens, pose) = (view.camera.lens, view.camera.pose)
  tilt = pose.linear.transpose().apply(up)
  slopes = Slopes {
    first: tilt.dot(lens.ray(F64(view.picture.left + @left), F64(view.picture.top + @top))),
    per_column: tilt.x / lens.focal_x,
    per_row: tilt.y / lens.focal_y,
  }

  unit = max(view.unit, min_unit)
  (extremes, margin) = if view.relief is some(relief) {
    @search_cells(relief, unit, slopes, upcoming)
  } else {
    @search_pixels(view.picture, unit, slopes, upcoming)
  }

  (low, high) = try extremes.overall()
  eye = (pose.at - middle).dot(up)
  (eye + F64(low) * unit - margin - @error, eye + F64(high) * unit + margin + @error)
}

// A point's height is the scanner's, plus its depth times its ray's slope. That's linear in the
// picture, and `first` is for the window's first pixel.
data Slopes { first: F64, per_column: F64, per_row: F64 }

// The most that a slope changes from a pixel to the next column and row.
inline fn Slopes.per_patch(self) -> F64 { @per_column.abs() + @per_row.abs() }

// The heights above the scanner that each lane has found, in the scan's own steps.
data Extremes {
  lows: [F32; lanes] = [F32.infinity(); lanes],
  highs: [F32; lanes] = [-F32.infinity(); lanes],
}

inline fn Extremes.overall(self) -> (F32, F32)? {
  var low = F32.infinity(), high = -F32.infinity()
  for k in 0..lanes {
    (low, high) = (smaller(@lows[k], low), larger(@highs[k], high))
  }

  if low == F32.infinity() and high == -F32.infinity() { none } else { (low, high) }
}

const lane_numbers: [F32; lanes] = [
  0.0, 1.0, 2.0, 3.0, 4.0, 5.0, 6.0, 7.0, 8.0, 9.0, 10.0, 11.0, 12.0, 13.0, 14.0, 15.0,
]

// Returns the extremes of the pixels themselves, and how many voxels a point may be beyond those.
// A pixel *hides* some of the block if it's in front of it, and *shows* some if it's behind.
inline fn Window.search_pixels(
  self,
  whole: Picture,
  unit: F64,
  slopes: Slopes,
  upcoming: Upcoming,
) -> (Extremes, F64) {
  Picture { width, depths, .. } = whole

  // A patch that matters has all of its pixels between these limits. One that's in front of the
  // whole block, or behind it, counts as being at `front` or `back`.
  (rise, steps) = (max_rise * @pixel_gap, 1.0 / unit)
  (front, back) = (F32((@nearest - rise) * steps), F32((@farthest + rise) * steps))
  near_limit = larger(F32((@nearest - rise - ray_band) * steps), 1.0)
  far_limit = F32((@farthest + rise + ray_band) * steps)

  var found = Extremes {}
  for column in 0..=@right - @left by lanes {
    var top_slopes = [F32(0); lanes], near_limits = [F32(0); lanes], fronts = [F32(0); lanes]
    start = F32(slopes.first + slopes.per_column * F64(column))
    last_lane = F32(@right - @left - column)
    for k in 0..lanes {
      top_slopes[k] = start + F32(slopes.per_column) * lane_numbers[k]
      near_limits[k] = if lane_numbers[k] <= last_lane { near_limit } else { F32.infinity() }
      fronts[k] = larger(near_limits[k], front)
    }

    var rows_down = F32(0), soon = upcoming.first_for(column)
    for row in @top..=@bottom {
      pixels = depths[row * width + @left + column..][..lanes]
      for k in 0..lanes {
        (depth, slope) = (F32(pixels[k]), F32(slopes.per_row).mul_add(rows_down, top_slopes[k]))
        hides = (depth >= near_limits[k]) & (depth <= back)
        shows = (depth >= fronts[k]) & (depth <= far_limit)
        high = if hides { slope * larger(depth, front) } else { -F32.infinity() }
        low = if shows { slope * smaller(depth, back) } else { F32.infinity() }
        (found.lows[k], found.highs[k]) =
          (smaller(low, found.lows[k]), larger(high, found.highs[k]))
      }

      upcoming.nearest.prefetch(soon)
      (rows_down, soon) = (rows_down + 1.0, soon + upcoming.stride)
    }
  }

  // A ray that rises as it goes has inside points above the surface, and outside ones below it. A
  // patch also bulges a little between its corners.
  steepest = slopes.first
    + max(slopes.per_column * F64(@right - @left), 0.0)
    + max(slopes.per_row * F64(@bottom - @top), 0.0)
  (found, ray_band * max(steepest, 0.0) + rise * slopes.per_patch() / 4.0)
}

// Does the same from the ray through the middle of each cell. Along it, the points that may be on
// each side are in a range of depths, and one end of that is the highest or the lowest.
inline fn Window.search_cells(
  self,
  relief: Relief,
  unit: F64,
  slopes: Slopes,
  upcoming: Upcoming,
) -> (Extremes, F64) {
  (side, shift) = (F64(relief.side), relief.side.trailing_zeros())
  (left, right, top) = (@left >> shift, @right >> shift, @top >> shift)
  (per_column, per_row) = (slopes.per_column * side, slopes.per_row * side)
  first = slopes.first
    + slopes.per_column * (side / 2.0 - F64(@left - (left << shift)))
    + slopes.per_row * (side / 2.0 - F64(@top - (top << shift)))

  steps = 1.0 / unit
  (front, back, reach) = (F32(@nearest * steps), F32(@farthest * steps), F32(ray_band * steps))
  var found = Extremes {}
  for column in 0..=right - left by lanes {
    var top_slopes = [F32(0); lanes], fronts = [F32(0); lanes]
    (start, last_lane) = (F32(first + per_column * F64(column)), F32(right - left - column))
    for k in 0..lanes {
      top_slopes[k] = start + F32(per_column) * lane_numbers[k]
      fronts[k] = if lane_numbers[k] <= last_lane { front } else { F32.infinity() }
    }

    var rows_down = F32(0), soon = upcoming.first_for(column)
    for row in top..min((@bottom >> shift) + 1, relief.height) {
      at = row * relief.width + left + column
      (nears, fars) = (relief.cells.nearest[at..][..lanes], relief.cells.farthest[at..][..lanes])
      for k in 0..lanes {
        (near, far) = (F32(nears[k]), F32(fars[k]))
        slope = F32(per_row).mul_add(rows_down, top_slopes[k])
        (enter, leave) = (larger(near, fronts[k]), smaller(far + reach, back))
        high = if enter <= leave { larger(slope * enter, slope * leave) } else { -F32.infinity() }
        (from, to) = (larger(near - reach, fronts[k]), smaller(far, back))
        low = if from <= to { smaller(slope * from, slope * to) } else { F32.infinity() }
        (found.lows[k], found.highs[k]) =
          (smaller(low, found.lows[k]), larger(high, found.highs[k]))
      }

      upcoming.nearest.prefetch(soon)
      upcoming.farthest.prefetch(soon)
      (rows_down, soon) = (rows_down + 1.0, soon + upcoming.stride)
    }
  }

  (found, side / 2.0 * slopes.per_patch() * @farthest.abs())
}

// Returns the normal of the surface in the middle of the window. It's longer for a scan that faces
// the surface better.
pub inline fn Window.normal(self, view: View) -> Vec3<F64>? {
  (column, row) = ((@left + @right) / 2, (@top + @bottom) / 2)
  (wide, high) = ((@right - @left) / 4, (@bottom - @top) / 4)
  across = (try @point_at(view, column + wide, row)) - (try @point_at(view, column - wide, row))
  down = (try @point_at(view, column, row + high)) - (try @point_at(view, column, row - high))
  normal = try down.cross(across).normalize()
  view.camera.pose.linear.apply(normal) * normal.z.powi(8)
}

inline fn Window.point_at(self, view: View, column: Int, row: Int) -> Vec3<F64>? {
  Picture { left, top, width, depths, .. } = view.picture
  depth = F64(depths[row * width + column]) * view.unit
  if depth == 0.0 or depth < @nearest - ray_band or depth > @farthest + ray_band { return none }
  view.camera.lens.ray(F64(left + column), F64(top + row)) * depth
}
