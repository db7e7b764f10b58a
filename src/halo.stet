// A block's samples, together with the borders of the blocks around it.
//
// Positions here are relative to the block's first point. A cube is named by its lowest corner, and
// the block's own cubes are 0 to 7 on each axis. The halo covers one more cube on every side.
import ./field { Field }
import ./grid { Point, block_side, index_in_block, point }
import ./tally { Sample, unknown }
import ./tetrahedra { is_inside }

// The points go from -1 to 9.
const side = block_side + 3
const row_count = side * side

// A row of points or cubes along x, with bit x + 1 for the one at x.
type RowMask = u16

pub type Halo {
  samples: [[Sample; 16]; row_count],  // Rows are padded to the width of a vector.
  known: [RowMask; row_count],
  inside: [RowMask; row_count],
}

// Copies what it needs from the field, which no thread is writing to any more.
pub fn gather(field: Field, center: Point) -> Halo {
  var halo = Halo {
    samples: [[unknown; 16]; row_count],
    known: [0; row_count],
    inside: [0; row_count],
  }

  grid.each_point(point(-1, -1, -1), point(1, 1, 1), step => {
    if field.find(center.plus(step)) is some(index) {
      halo.copy_from(field.blocks[index].samples, step.times(block_side))
    }
  })

  halo.fill_masks()
  halo
}

// Copies the overlap with a block whose first point is at `first`.
fn Halo.copy_from(edit self, samples: [Sample], first: Point) {
  for z in max(first.z, -1)..min(first.z + block_side, side - 1) {
    for y in max(first.y, -1)..min(first.y + block_side, side - 1) {
      edit row = @samples[row_index(y, z)]
      for x in max(first.x, -1)..min(first.x + block_side, side - 1) {
        row[x + 1] = samples[index_in_block(x - first.x, y - first.y, z - first.z)]
      }
    }
  }
}

simd fn Halo.fill_masks(edit self) {
  for index in 0..row_count {
    var known: RowMask = 0, inside: RowMask = 0
    for k in 0..16 {
      known |= if @samples[index][k] != unknown { u16(1) << k } else { 0 }
      inside |= if is_inside(@samples[index][k]) { u16(1) << k } else { 0 }
    }

    (@known[index], @inside[index]) = (known, inside)
  }
}

pub inline fn Halo.sample(self, at: Point) -> Sample { @samples[row_index(at.y, at.z)][at.x + 1] }

// Whether there's enough evidence at all eight of a cube's corners.
pub inline fn Halo.is_known(self, cube: Point) -> Bool { corners(@known, cube) == 0xff }

// Calls `visit` with each known cube from -1 to 7 that the surface passes through, and its set of
// inside corners. It tests a whole row of cubes at once, and most rows have none.
pub inline fn Halo.each_cut_cube(self, visit: fn(Point, u8)) {
  for z in -1..block_side {
    for y in -1..block_side {
      is_cut = with_any_corner(@inside, y, z) & ~with_every_corner(@inside, y, z)
      var cubes = is_cut & with_every_corner(@known, y, z) & ((1 << (block_side + 1)) - 1)
      while cubes != 0 {
        cube = point(cubes.trailing_zeros() - 1, y, z)
        visit(cube, corners(@inside, cube))
        cubes &= cubes - 1
      }
    }
  }
}

inline fn row_index(y: Int, z: Int) -> Int { (z + 1) * side + y + 1 }

// Returns the four rows of points that a row of cubes lies between, in the order of their corners.
inline fn rows_around(masks: [RowMask; row_count], y: Int, z: Int) -> [RowMask; 4] {
  first = row_index(y, z)
  [masks[first], masks[first + 1], masks[first + side], masks[first + side + 1]]
}

inline fn with_every_corner(masks: [RowMask; row_count], y: Int, z: Int) -> RowMask {
  [a, b, c, d] = rows_around(masks, y, z)
  (a & b & c & d) & ((a & b & c & d) >> 1)
}

inline fn with_any_corner(masks: [RowMask; row_count], y: Int, z: Int) -> RowMask {
  [a, b, c, d] = rows_around(masks, y, z)
  (a | b | c | d) | ((a | b | c | d) >> 1)
}

// Returns the set of a cube's corners that are in the masks.
inline fn corners(masks: [RowMask; row_count], cube: Point) -> u8 {
  var set = u8(0)
  for k, row in rows_around(masks, cube.y, cube.z) {
    set |= u8((row >> (cube.x + 1)) & 3) << (2 * k)
  }

  set
}
