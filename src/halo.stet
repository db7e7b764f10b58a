// A block's cubes, worked out from its points and the borders of the blocks around it.
//
// Positions here are relative to the block's first point. A cube is named by its lowest corner, and
// the block's own cubes are 0 to 15 on each axis. The halo covers one more cube on every side.
import cpu/simd512
import ./field { Field }
import ./tetrahedra
import ./grid { Point, PointSet, block_side, point }

// The points go from -1 to 17.
const side = block_side + 3

// A row of points or cubes along x, with bit x + 1 for the one at x.
pub type Row = u32

// How far apart the rows are for a step along z. Spare ones at the end fill the last vector.
pub const layer = side
const cube_rows = ((side - 1) * layer + 15) / 16 * 16
const row_count = cube_rows + 2 * 16
pub type Rows = [Row; row_count]

pub data Halo {
  inside: Rows = [0; row_count],
  outside: Rows = [0; row_count],
  known_cubes: Rows = [0; row_count],  // These have no unknown corner.
  cut_cubes: Rows = [0; row_count],    // These are known, and have corners on both sides.
}

pub inline fn row_index(y: Int, z: Int) -> Int { (z + 1) * layer + y + 1 }

// Copies what it needs from the field, which no thread is writing to.
pub simd fn gather(field: Field, center: Point) -> Halo {
  simd512.enable()
  var halo = Halo {}
  grid.each_point(point(-1, -1, -1), point(1, 1, 1), step => {
    if field.find(center.plus(step)) is some(block) {
      copy_overlap(block.sides().inside, step, edit halo.inside)
      copy_overlap(block.sides().outside, step, edit halo.outside)
    }
  })

  for at in 0..cube_rows {
    (inside, outside) = (rows_around(halo.inside, at), rows_around(halo.outside, at))
    known = (inside[0] | outside[0])
      & (inside[1] | outside[1])
      & (inside[2] | outside[2])
      & (inside[3] | outside[3])
    halo.known_cubes[at] = known & (known >> 1)
    halo.cut_cubes[at] = known & (known >> 1) & with_any_corner(inside) & with_any_corner(outside)
  }

  halo
}

// Copies the overlap with the block that's `step` away.
inline fn copy_overlap(points: PointSet, step: Point, edit rows: Rows) {
  first = step.times(block_side)
  (left, right) = match step.x {
    -1 => (0, block_side - 1)
    0 => (1, 0)
    else => (block_side + 1, 0)
  }

  for z in max(first.z, -1)..min(first.z + block_side, side - 1) {
    from = points.rows.chunk(z - first.z, block_side)
    edit to = rows[row_index(-1, z)..row_index(-1, z) + side]
    match step.y {
      -1 => to[0] |= (Row(from[block_side - 1]) <<% left) >> right
      0 => for y in 0..block_side { to[y + 1] |= (Row(from[y]) <<% left) >> right }
      else => for y in 0..2 { to[block_side + y + 1] |= (Row(from[y]) <<% left) >> right }
    }
  }
}

// Returns the four rows of points that a row of cubes lies between, in the order of their corners.
inline fn rows_around(rows: Rows, at: Int) -> [Row; 4] {
  [rows[at], rows[at + 1], rows[at + layer], rows[at + layer + 1]]
}

inline fn with_any_corner(rows: [Row; 4]) -> Row {
  [a, b, c, d] = rows
  (a | b | c | d) | ((a | b | c | d) >> 1)
}

// Returns the block's own points that are corners of a cut cube.
pub simd fn Halo.cut_corners(self) -> PointSet {
  simd512.enable()
  var corners = PointSet {}
  for z in 0..block_side {
    for y in 0..block_side {
      cubes = with_any_corner(rows_around(@cut_cubes, row_index(y - 1, z - 1)))
      corners.rows[z * block_side + y] = u16.wrap(cubes)
    }
  }

  corners
}

pub inline fn Halo.is_known(self, cube: Point) -> Bool {
  (@known_cubes[row_index(cube.y, cube.z)] >> (cube.x + 1)) & 1 == 1
}

// Returns the cubes of a row whose six neighbors are all known.
pub inline fn Halo.enclosed_cubes(self, at: Int) -> Row {
  known = @known_cubes
  (known[at] <<% 1)
    & (known[at] >> 1)
    & known[at - 1]
    & known[at + 1]
    & known[at - layer]
    & known[at + layer]
}

// Returns the set of inside corners, for the cube at `x` in a row.
pub inline fn Halo.inside_corners(self, at: Int, x: Int) -> u8 {
  var set = u8(0)
  for k, row in rows_around(@inside, at) { set |= u8((row >> (x + 1)) & 3) << (2 * k) }
  set
}

// Returns the points of a row whose edge in one direction has a vertex. The edge's ends are on
// opposite sides, and it's in a cut cube, which may be one below it along the other axes.
pub inline fn Halo.crossed_edges(self, at: Int, direction: tetrahedra.Direction) -> Row {
  Point { x, y, z } = tetrahedra.offset(direction)
  (below_y, below_z) = (1 - y, (1 - z) * layer)
  cubes = @cut_cubes[at]
    | @cut_cubes[at - below_y]
    | @cut_cubes[at - below_z]
    | @cut_cubes[at - below_y - below_z]
  (@inside[at] ^ (@inside[at + y + z * layer] >> x)) & (cubes | (cubes <<% (1 - x)))
}
