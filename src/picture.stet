// The part of a scan that has readings, with a rating of each patch.
//
// A *patch* is the piece of surface between four neighboring pixels, and has the index of the top
// left one. Only patches are evidence, so a lone pixel counts for nothing.
import masks
import vectors { Vec3, vec3 }
import cpu/simd512
import ./readings { Readings }
import ./scan { Lens }

// A patch's facing is the cosine of its angle to the scanner's ray, from 0 to this.
pub const head_on = 255.0

// A patch that's tilted past this cosine, about 73 degrees, isn't trusted. That also rules out the
// false patches that join a near edge to whatever is behind it.
pub const min_facing = 0.3

// Nor is one whose pixels are more than this many voxels apart, since most of it would be a guess.
pub const max_pixel_gap = 8.0

// How many pixels a vector holds.
pub const lanes = 16

// The most pixels on a side, with the border.
pub const max_side = scan.max_side + lanes
pub type Side = Int where 2 <= it <= max_side
pub type Offset = Int where -1 <= it < scan.max_side

// The pixels are cropped to those with readings, and then given a border with none, which stands in
// for everything outside it. The border makes the width a whole number of vectors, and the lists
// have one more vector, so that loops need no special case at the end of a row.
pub data Picture {
  // The scan's column and row for the first pixel. They're -1 if nothing was cropped.
  left: Offset,
  top: Offset,
  width: Side,
  height: Side,
  depths: List<u16>,
  facings: List<u8>,  // A facing is 0 if the patch isn't evidence.
} where depths.size == width * height + lanes, facings.size == depths.size

// `unit` is the scan's step of depth, in voxels.
pub fn Picture.new(readings: Readings, lens: Lens, unit: F64) -> Picture {
  Readings { columns, rows, .. } = readings
  (left, top) = (columns.start - 1, rows.start - 1)
  (width, height) = ((columns.size() + 2).round_up(lanes), rows.size() + 2)

  var depths = List.filled(width * height + lanes, u16(0))
  var facings = List.filled(depths.size, u8(0))
  max_depth = F32(max_pixel_gap * min(lens.focal_x, lens.focal_y) / unit)
  ray_xs = List.filled_by(width, column => F32(lens.ray(F64(left + column) + 0.5, 0.0).x))
  for row in 1..height - 1 {
    readings.copy_row(top + row, edit depths.chunk(row, width)[1..])
    ray_y = F32(lens.ray(0.0, F64(top + row - 1) + 0.5).y)
    both_rows = depths[(row - 1) * width..(row + 1) * width + 1]
    rate_row(lens, max_depth, ray_xs, ray_y, both_rows, edit facings.chunk(row - 1, width))
  }

  Picture { left, top, width, height, depths, facings }
}

// Rates the patches between two rows. `depths` has both, and one pixel more.
simd fn rate_row(
  lens: Lens,
  max_depth: F32,
  ray_xs: [F32],
  ray_y: F32,
  depths: [u16],
  edit facings: [u8],
) {
  require facings.size >= lanes, ray_xs.size == facings.size, depths.size == 2 * facings.size + 1

  simd512.enable()
  (focal_x, focal_y) = (F32(lens.focal_x), F32(lens.focal_y))
  (upper, lower) = (depths[..facings.size + 1], depths[facings.size..])

  // A group's slow square root and division wait for the next pass, so that the two overlap.
  var earlier = Cosines {}, earlier_first = 0
  for group in 0..facings.size / lanes {
    first = group * lanes
    if masks.bitmask_x16(k => upper[first + k] != 0) == 0 { continue }

    facings[earlier_first..earlier_first + lanes].copy_from(earlier.facings())
    earlier_first = first

    // Separate loops keep each of these a plain load of a vector.
    var corners = [[u16(0); lanes]; 4]
    for k in 0..lanes {
      (corners[0][k], corners[2][k]) = (upper[first + k], lower[first + k])
    }

    for k in 0..lanes {
      (corners[1][k], corners[3][k]) = (upper[first + k + 1], lower[first + k + 1])
    }

    for k in 0..lanes {
      at = first + k
      (a, b, c, d) =
        (F32(corners[0][k]), F32(corners[1][k]), F32(corners[2][k]), F32(corners[3][k]))
      depth = (a + b + c + d) / 4.0
      ray = vec3(ray_xs[at], ray_y, 1.0)

      // The patch is two triangles, and is rated by the steeper.
      steepness = larger(
        squared_normal(ray, depth, (b - a) * focal_x, (c - a) * focal_y),
        squared_normal(ray, depth, (d - c) * focal_x, (d - b) * focal_y),
      )

      earlier.dots[k] = if (a * b * c * d > 0.0) & (depth <= max_depth) { depth } else { 0.0 }
      earlier.squared_lengths[k] = steepness * ray.length_squared()
    }
  }

  facings[earlier_first..earlier_first + lanes].copy_from(earlier.facings())
}

// For each patch of a group, its normal's dot product with the ray, and the product of their
// squared lengths. A patch that can't be evidence has a dot product of 0.
data Cosines { dots: [F32; lanes] = [0.0; lanes], squared_lengths: [F32; lanes] = [1.0; lanes] }

inline fn Cosines.facings(self) -> [u8; lanes] {
  var facings = [u8(0); lanes]
  for k in 0..lanes {
    cosine = @dots[k] / @squared_lengths[k].sqrt()
    facings[k] =
      u8((if cosine >= min_facing { cosine * head_on + 0.5 } else { 0.0 }).to_int_clamped(0, 255))
  }

  facings
}

// Returns the squared length of the normal of a surface whose depth has these slopes against the
// ray's x and y. The normal is scaled so that its dot product with the ray is the depth.
inline fn squared_normal(ray: Vec3<F32>, depth: F32, slope_x: F32, slope_y: F32) -> F32 {
  vec3(slope_x, slope_y, depth + ray.x * slope_x + ray.y * slope_y).length_squared()
}

// Unlike `max` and `min`, these are one instruction, since they do nothing special with a NaN.
pub inline fn larger(a: F32, b: F32) -> F32 {
  if a > b { a } else { b }
}

pub inline fn smaller(a: F32, b: F32) -> F32 {
  if a < b { a } else { b }
}
