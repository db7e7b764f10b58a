// Estimates a scan's noise at one place, without mistaking the part's own shape for it.
//
// The estimate is from how much a square of 3×3 pixels looks like a checkerboard. A slope or a
// smooth curve has none of that pattern, and noise has as much of it as of any other. An edge has
// some too, but it also bends the square. So of the nine squares with a given pixel, the flattest
// is used.
must not panic

import ./picture { Picture }

// Noise is the deviation of the depths, as a share of the gap between pixels. It's in thousandths,
// and stops at the whole gap, so that a few stray pixels can't count for much.
pub const whole_gap = 1000
pub type Noise = Int where 0 <= it <= whole_gap

// With a deviation of 1, the flattest square's `checker` is this on average. That's from
// simulation, and is a sixth more than any one square's, since the squares overlap.
const usual_checker = 5.55

// With fewer squares than this to choose from, all of them may have an edge.
const min_squares = 4

// These are in the scan's own steps, and `bend` is in their square.
data Square { depth: u16, bend: Int, checker: Int }

// Returns none if too few of the squares with this pixel of the picture have nine readings.
pub fn near(picture: Picture, column: Size, row: Size) -> Noise? {
  var flattest: Square? = none, count = 0
  for top in row - 2..=row {
    for left in column - 2..=column {
      square = square_at(picture, left, top) else continue
      count += 1
      if square.bend < (flattest?.bend else Int.max_value()) { flattest = square }
    }
  }

  if count < min_squares { return none }

  best = try flattest
  gap = F64(best.depth) / F64(min(picture.rater.focal_x, picture.rater.focal_y))
  (F64(best.checker).abs() / usual_checker / gap * whole_gap).to_int_clamped(0, whole_gap)
}

inline fn square_at(picture: Picture, left: Int, top: Int) -> Square? {
  Picture { width, height, depths, .. } = picture
  if not (0 <= left < width - 2 and 0 <= top < height - 2) { return none }

  pixels = depths[top * width + left..]
  (a, b, c) = (pixels[0], pixels[1], pixels[2])
  (d, e, f) = (pixels[width], pixels[width + 1], pixels[width + 2])
  (g, h, i) = (pixels[2 * width], pixels[2 * width + 1], pixels[2 * width + 2])
  if [a, b, c, d, e, f, g, h, i].has(0) { return none }

  (upper, middle, lower) = (curve(a, b, c), curve(d, e, f), curve(g, h, i))
  twist = Int(a) - Int(c) - Int(g) + Int(i)
  Square {
    depth: e,
    bend: bend(upper, middle, lower)
      + bend(curve(a, d, g), curve(b, e, h), curve(c, f, i))
      + 9 * twist * twist,
    checker: upper - 2 * middle + lower,
  }
}

inline fn curve(first: u16, middle: u16, last: u16) -> Int {
  Int(first) - 2 * Int(middle) + Int(last)
}

// Takes the curves of three rows, or of three columns. This leaves out their checkerboard pattern,
// or the flattest square would just be the one with the least noise.
inline fn bend(first: Int, middle: Int, last: Int) -> Int {
  (total, change) = (first + middle + last, first - last)
  2 * total * total + 3 * change * change
}
