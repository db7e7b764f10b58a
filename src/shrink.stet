// Shrinks a scan, by making one pixel of each square of pixels.
must not panic

import sorted
import ./readings { Readings }
import ./scan { Camera, Lens, Side }

// How many pixels are on a square's side. It's odd, so that a square has a middle pixel.
pub type Factor = Int where 1 <= it <= 15 and it % 2 == 1, "has to be an odd number from 1 to 15"

pub table Problem | message: LogLine {
  no_pixels       | "--shrink leaves it no pixels"
  short_focal     | "--shrink leaves it a focal length of under one pixel"
}

// Each of the new camera's pixels is on the ray of its square's middle pixel.
pub fn camera(full: Camera, factor: Factor) -> Camera {
  claim if succeeds {
    result.width == full.width / factor and result.height == full.height / factor
  }

  width = Side.of(full.width / factor) else fail Problem.no_pixels
  height = Side.of(full.height / factor) else fail Problem.no_pixels
  (side, middle) = (F64(factor), F64((factor - 1) / 2))
  lens = Lens {
    focal_x: full.lens.focal_x / side,
    focal_y: full.lens.focal_y / side,
    center_x: (full.lens.center_x - middle) / side,
    center_y: (full.lens.center_y - middle) / side,
  }

  if lens.is_too_short() { fail Problem.short_focal }
  Camera { lens, pose: full.pose, width, height }
}

// The squares start at the file's first pixel, wherever the readings do.
pub fn pixels(full: Readings, factor: Factor) -> Readings {
  require full.row_count() == full.height, factor <= full.width, factor <= full.height
  claim result.width == full.width / factor and result.height == full.height / factor
  claim result.row_count() == result.height

  (width, height) = (full.width / factor, full.height / factor)
  var shrunk = Readings.new(width, height), square = List.filled(factor * factor, u16(0))
  for row in 0..height {
    lines = List.filled_by(factor, y => whole_row(full, row * factor + y))
    var bytes = List<u8>()
    for column in 0..width {
      for y, line in lines {
        square.chunk(y, factor).copy_from(line.chunk(column, factor))
      }

      bytes.put_be16(depth_of(edit square))
    }

    shrunk.add_rows(bytes)
  }

  shrunk
}

fn whole_row(full: Readings, row: Size) -> List<u16> {
  require row < full.row_count()
  claim result.size == full.width

  var depths = List.filled(full.width, u16(0))
  full.copy_row(row, edit depths[full.columns.start..])
  depths
}

// Returns the median of a square's readings, or the nearer of the middle two. It's 0 unless over
// half of the pixels have one.
fn depth_of(edit square: [u16]) -> u16 {
  missing = square.count(depth => depth == 0)
  if 2 * missing >= square.size { return 0 }

  middle = missing + (square.size - missing - 1) / 2
  sorted.select_nth(edit square, middle, (a, b) => a < b)
  square[middle]
}
