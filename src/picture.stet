// The part of a scan that has readings, with a rating of each patch.
//
// A *patch* is the piece of surface between four neighboring pixels, and has the index of the top
// left one. Only patches are evidence, so a lone pixel counts for nothing.
must not panic

import masks
import vectors { Vec3, vec3 }
import cpu/simd512
import ./depth_map { DepthMap }
import ./scan { Lens }
import ./simd_width { lanes }

// A patch's facing is the cosine of its angle to the scanner's ray, from 0 to this.
pub const head_on = 255.0

// A patch that's tilted past this cosine, about 73 degrees, isn't trusted. That also rules out the
// false patches that join a near edge to whatever is behind it.
pub const min_facing = 0.3

// Nor is one whose pixels are more than this many voxels apart, since most of it would be a guess.
pub const max_pixel_gap = 8.0

// The depths at the corners of a patch that's evidence differ by at most this many times the gap
// between its pixels.
pub const max_rise = 1.42 / min_facing

// The most pixels on a side, with the border.
pub const max_side = scan.max_side + lanes
pub type Side = Int where 2 <= it <= max_side
pub type Offset = Int where -1 <= it < scan.max_side

// The pixels are cropped to those with readings, and then given a border with none, which stands in
// for everything outside it. The border makes the width a whole number of vectors, and the lists
// have one more vector, so that loops need no special case at the end of a row.
pub data Picture {
  // The scan's column and row for the first pixel. They're -1 if nothing was cropped.
  left: Offset,
  top: Offset,
  width: Side,
  height: Side,
  depths: List<u16>,
  rater: Rater,
  ray_xs: List<F32>,  // The rays through the middles of the patches, for each column and each row.
  ray_ys: List<F32>,

  // A facing is 0 if the patch isn't evidence. There are none until `rate_all` is called.
  facings: List<u8>,
}
  where depths.size == width * height + lanes,
    ray_xs.size == width,
    ray_ys.size == height,
    width % lanes == 0,
    facings.is_empty() or facings.size == depths.size

// The depth at any of the scan's own columns and rows, which is 0 where there's no reading.
pub spec fn Picture.depth(self, column: Int, row: Int) -> Int {
  (x, y) = (column - @left, row - @top)
  if 0 <= x < @width and 0 <= y < @height { @depths[y * @width + x] } else { 0 }
}

// True if the picture has nothing beyond a scan of this size but its border.
pub spec fn Picture.fits(self, width: Int, height: Int) -> Bool {
  @left + @width <= width + lanes and @top + @height <= height + 1
}

// `unit` is the scan's step of depth, in voxels.
pub fn Picture.new(depth_map: DepthMap, lens: Lens, unit: F64) -> Picture {
  claim result.fits(depth_map.width, depth_map.height)
  claim every row in 0..depth_map.height {
    every column in 0..depth_map.width { result.depth(column, row) == depth_map.depth(column, row) }
  }

  DepthMap { columns, rows, .. } = depth_map
  (left, top) = (columns.start - 1, rows.start - 1)
  (width, height) = ((columns.size() + 2).round_up(lanes), rows.size() + 2)
  ray_xs = List.filled_by(width, column => F32(lens.ray(F64(left + column) + 0.5, 0.0).x))
  ray_ys = List.filled_by(height, row => F32(lens.ray(0.0, F64(top + row) + 0.5).y))
  rater = Rater {
    focal_x: F32(lens.focal_x),
    focal_y: F32(lens.focal_y),
    max_depth: F32(max_pixel_gap * min(lens.focal_x, lens.focal_y) / unit),
  }

  // Each row is zeroed just before it's filled, while it's in the cache.
  var depths = List<u16>()
  depths.reserve_exact(width * height + lanes)
  for row in 0..height {
    invariant depths.size == row * width
    invariant every y in 0..row {
      every x in 0..width { depths[y * width + x] == depth_map.depth(left + x, top + y) }
    }

    depths.grow_by(width, 0)
    if 0 < row < height - 1 {
      depth_map.copy_row(top + row, edit depths.chunk(row, width)[1..])
    }
  }

  depths.grow_by(lanes, 0)
  Picture { left, top, width, height, depths, rater, ray_xs, ray_ys, facings: [] }
}

pub inline fn Picture.is_rated(self) -> Bool { not @facings.is_empty() }

pub fn Picture.rate_all(edit self) {
  claim identical(self, Picture { ..old self, facings: @facings })

  @facings = List.filled(@depths.size, u8(0))
  for row in 0..@height - 1 {
    both_rows = @depths[row * @width..(row + 2) * @width + 1]
    rate_row(@rater, @ray_xs, @ray_ys[row], both_rows, edit @facings.chunk(row, @width))
  }
}

// Returns one patch's facing, whether or not they've all been rated.
pub inline fn Picture.facing(self, column: Size, row: Size) -> u8 {
  require column < @width, row < @height - 1

  if @is_rated() { @facings[row * @width + column] } else { @facing_by(@rater, column, row) }
}

// True if a patch that has four readings is too steep, whether or not it's also too wide.
pub inline fn Picture.is_steep(self, column: Size, row: Size) -> Bool {
  require column < @width, row < @height - 1

  @facing_by(Rater { ..@rater, max_depth: F32.infinity() }, column, row) == 0
}

// The depth that the gap between a patch's pixels goes by, in the scan's own steps.
pub inline fn Picture.patch_depth(self, column: Size, row: Size) -> F32 {
  require column < @width, row < @height - 1

  at = row * @width + column
  (a, b, c, d) = (@depths[at], @depths[at + 1], @depths[at + @width], @depths[at + @width + 1])
  (F32(a) + F32(b) + F32(c) + F32(d)) / 4.0
}

inline fn Picture.facing_by(self, rater: Rater, column: Size, row: Size) -> u8 {
  require column < @width, row < @height - 1

  at = row * @width + column
  (a, b, c, d) = (@depths[at], @depths[at + 1], @depths[at + @width], @depths[at + @width + 1])
  ray = vec3(@ray_xs[column], @ray_ys[row], 1.0)
  (dot, squared_lengths) = rater.rate(F32(a), F32(b), F32(c), F32(d), ray)
  facing_of(dot, squared_lengths)
}

// Rates the patches between two rows. `depths` has both, and one pixel more.
simd fn rate_row(rater: Rater, ray_xs: [F32], ray_y: F32, depths: [u16], edit facings: [u8]) {
  require facings.size >= lanes, ray_xs.size == facings.size, depths.size == 2 * facings.size + 1

  simd512.enable()
  (upper, lower) = (depths[..facings.size + 1], depths[facings.size..])

  // A group's slow square root and division wait for the next pass, so that the two overlap.
  var dots = [F32(0); lanes], squared_lengths = [F32(1); lanes], earlier = 0
  for group in 0..facings.size / lanes {
    first = group * lanes
    if masks.bitmask_x16(k => upper[first + k] != 0) == 0 { continue }

    store_facings(dots, squared_lengths, edit facings[earlier..earlier + lanes])
    earlier = first

    // Separate loops keep each of these a plain load of a vector.
    var a = [u16(0); lanes], b = [u16(0); lanes], c = [u16(0); lanes], d = [u16(0); lanes]
    for k in 0..lanes { (a[k], c[k]) = (upper[first + k], lower[first + k]) }
    for k in 0..lanes { (b[k], d[k]) = (upper[first + k + 1], lower[first + k + 1]) }
    for k in 0..lanes {
      ray = vec3(ray_xs[first + k], ray_y, 1.0)
      (dots[k], squared_lengths[k]) = rater.rate(F32(a[k]), F32(b[k]), F32(c[k]), F32(d[k]), ray)
    }
  }

  store_facings(dots, squared_lengths, edit facings[earlier..earlier + lanes])
}

inline fn store_facings(dots: [F32; lanes], squared_lengths: [F32; lanes], edit facings: [u8]) {
  var rounded = [u8(0); lanes]
  for k in 0..lanes { rounded[k] = facing_of(dots[k], squared_lengths[k]) }
  facings.copy_from(rounded)
}

// What rating a patch needs of its scan. The depth is in the scan's own steps.
pub data Rater { focal_x: F32, focal_y: F32, max_depth: F32 }

// Takes a patch's depths, row by row. Returns its normal's dot product with the ray, which is 0 if
// the patch can't be evidence, and the product of their squared lengths.
pub inline fn Rater.rate(self, a: F32, b: F32, c: F32, d: F32, ray: Vec3<F32>) -> (F32, F32) {
  depth = (a + b + c + d) / 4.0

  // The patch is two triangles, and is rated by the steeper.
  steepness = larger(
    squared_normal(ray, depth, (b - a) * @focal_x, (c - a) * @focal_y),
    squared_normal(ray, depth, (d - c) * @focal_x, (d - b) * @focal_y),
  )

  dot = if (a * b * c * d > 0.0) & (depth <= @max_depth) { depth } else { 0.0 }
  (dot, steepness * ray.length_squared())
}

// Finishes the rating that `rate` began.
pub inline fn facing_of(dot: F32, squared_lengths: F32) -> u8 {
  cosine = dot / squared_lengths.sqrt()
  u8((if cosine >= min_facing { cosine * head_on + 0.5 } else { 0.0 }).to_int_clamped(0, 255))
}

// Returns the squared length of the normal of a surface whose depth has these slopes against the
// ray's x and y. The normal is scaled so that its dot product with the ray is the depth.
inline fn squared_normal(ray: Vec3<F32>, depth: F32, slope_x: F32, slope_y: F32) -> F32 {
  vec3(slope_x, slope_y, depth + ray.x * slope_x + ray.y * slope_y).length_squared()
}

// Unlike `max` and `min`, these are one instruction, since they do nothing special with a NaN.
pub inline fn larger(a: F32, b: F32) -> F32 {
  if a > b { a } else { b }
}

pub inline fn smaller(a: F32, b: F32) -> F32 {
  if a < b { a } else { b }
}
