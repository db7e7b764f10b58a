// Shrinks a scan, by making one pixel of each square of pixels.
must not panic

import ./depth_map { DepthMap, pixel }
import ./scan { Camera, Lens, Side }

// How many pixels are on a square's side. It's odd, so that a square has a middle pixel.
pub type Factor = Int where 1 <= it <= 15 and it % 2 == 1, "has to be an odd number from 1 to 15"

pub table Problem | message: LogLine {
  no_pixels       | "--shrink leaves it no pixels"
  short_focal     | "--shrink leaves it a focal length of under one pixel"
}

// True if `depth` is right for a square with these pixels. That's 0 unless over half have readings.
// Otherwise it's one of the readings, with under half of them nearer and at most half farther.
pub spec fn is_depth_of(depth: Int, square: [Int]) -> Bool {
  count = square.count(each => each != 0)
  if 2 * count <= square.size { return depth == 0 }

  depth != 0
    and square.has(depth)
    and 2 * square.count(each => each != 0 and each < depth) < count
    and 2 * square.count(each => each > depth) <= count
}

// Each of the new camera's pixels is on the ray of its square's middle pixel.
pub fn camera(full: Camera, factor: Factor) -> Camera {
  claim if succeeds {
    result.width == full.width / factor and result.height == full.height / factor
  }

  width = Side.of(full.width / factor) else fail Problem.no_pixels
  height = Side.of(full.height / factor) else fail Problem.no_pixels
  (side, middle) = (F64(factor), F64((factor - 1) / 2))
  lens = Lens {
    focal_x: full.lens.focal_x / side,
    focal_y: full.lens.focal_y / side,
    center_x: (full.lens.center_x - middle) / side,
    center_y: (full.lens.center_y - middle) / side,
  }

  if lens.is_too_short() { fail Problem.short_focal }
  Camera { lens, pose: full.pose, width, height }
}

// A square's pixels, row by row. The squares start at the file's first pixel, wherever the readings
// do.
pub spec fn square_at(full: DepthMap, factor: Factor, column: Int, row: Int) -> [Int] {
  range_list(0, factor * factor)
    .map(at => full.depth(column * factor + at % factor, row * factor + at / factor))
}

pub fn pixels(full: DepthMap, factor: Factor) -> DepthMap {
  require full.row_count() == full.height, factor <= full.width, factor <= full.height
  claim result.width == full.width / factor and result.height == full.height / factor
  claim result.row_count() == result.height
  claim every row in 0..result.height {
    every column in 0..result.width {
      is_depth_of(result.depth(column, row), square_at(full, factor, column, row))
    }
  }

  (width, height) = (full.width / factor, full.height / factor)
  var shrunk = DepthMap.new(width, height)
  for row in 0..height {
    invariant shrunk.width == width and shrunk.height == height and shrunk.row_count() == row

    shrunk.add_rows(shrunk_row(full, factor, row))
  }

  shrunk
}

// Returns one of the new rows, as it would be in a file.
fn shrunk_row(full: DepthMap, factor: Factor, row: Size) -> List<u8> {
  require row < full.row_count() / factor
  claim result.size == 2 * (full.width / factor)
  claim every column in 0..full.width / factor {
    is_depth_of(pixel(result, column), square_at(full, factor, column, row))
  }

  lines = List.filled_by(factor, y => whole_row(full, row * factor + y))
  var square = List.filled(factor * factor, u16(0)), bytes = List<u8>()
  for column in 0..full.width / factor {
    invariant bytes.size == 2 * column and square.size == factor * factor
    invariant every x in 0..column {
      is_depth_of(pixel(bytes, x), square_at(full, factor, x, row))
    }

    for y, line in lines {
      invariant every at in 0..y * factor {
        square[at] == full.depth(column * factor + at % factor, row * factor + at / factor)
      }

      square.chunk(y, factor).copy_from(line.chunk(column, factor))
    }

    prove square.map(each => Int(each)) == square_at(full, factor, column, row)
    bytes.put_be16(depth_of(edit square))
  }

  bytes
}

fn whole_row(full: DepthMap, row: Size) -> List<u16> {
  require row < full.row_count()
  claim result.size == full.width and every at, depth in result { depth == full.depth(at, row) }

  var depths = List.filled(full.width, u16(0))
  full.copy_row(row, edit depths[full.columns.start..])
  depths
}

// The square is left in another order.
fn depth_of(edit square: [u16]) -> u16 {
  claim is_depth_of(result, (old square).map(each => Int(each)))

  count = square.count(each => each != 0)
  if 2 * count <= square.size { return 0 }

  // The pixels with no reading come first, so the median is counted from the far end.
  square.sort()
  middle = square.size - 1 - count / 2
  proof sorted_counts(square, middle)
  square[middle]
}

proof fn sorted_counts(xs: [u16], at: Int) {
  require 0 <= at < xs.size
  require every i in 0..at { xs[i] <= xs[at] }, every i in at..xs.size { xs[i] >= xs[at] }
  claim xs.count(each => each > xs[at]) <= xs.size - 1 - at
  claim if xs[at] != 0 {
    xs.count(each => each != 0 and each < xs[at]) + xs.size - at <= xs.count(each => each != 0)
  }

  claim if xs[at] == 0 { xs.count(each => each != 0) <= xs.size - 1 - at }

  prove xs == xs[..at] + xs[at..]
  prove xs == xs[..at + 1] + xs[at + 1..]
}
