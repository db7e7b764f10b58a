// A block's cubes, worked out from its points and the borders of the blocks around it.
//
// Positions here are relative to the block's first point. A cube is named by its lowest corner, and
// the block's own cubes are 0 to 15 on each axis. The halo covers one more cube on every side.
part proofs/halo

import cpu/simd512
import ./block { Block }
import ./field { Field }
import ./simd_width { lanes }
import ./surface { any_corner }
import ./tetrahedra
import ./grid { Point, PointSet, block_side, point }

// The points go from -1 to 17.
const side = block_side + 3

// A row of points or cubes along x, with bit x + 1 for the one at x.
pub type Row = u32

// How far apart the rows are for a step along z. Spare ones at the end fill the last vector.
pub const layer = side
const cube_rows = ((side - 1) * layer + lanes - 1) / lanes * lanes
const row_count = cube_rows + 2 * lanes
pub type Rows = [Row; row_count]

pub data Halo {
  inside: Rows = [0; row_count],
  outside: Rows = [0; row_count],
  known_cubes: Rows = [0; row_count],  // These have no unknown corner.
  cut_cubes: Rows = [0; row_count],    // These are known, and have corners on both sides.
}

pub inline fn row_index(y: Int, z: Int) -> Int { (z + 1) * layer + y + 1 }

// True if this is the field's halo around the block `center`.
pub spec fn Halo.shows(self, field: Field, center: Point) -> Bool {
  @has_sides(field, center, 27) and every z in -1..side - 2 {
    every y in -1..side - 2 {
      every x in -1..side - 2 { @has_cube(field, center, x, y, z) }
    }
  }
}

// True if the halo and the whole grid agree about whether this cube is known, and whether it's cut.
pub spec fn Halo.has_cube(self, field: Field, center: Point, x: Int, y: Int, z: Int) -> Bool {
  (i, j, k) = (center.x * block_side + x, center.y * block_side + y, center.z * block_side + z)
  holds(@known_cubes, x, y, z) == surface.is_known(field, i, j, k)
    and holds(@cut_cubes, x, y, z) == surface.is_cut(field, i, j, k)
}

// Copies what it needs from the field, which no thread is writing to.
pub simd fn gather(field: Field, center: Point) -> Halo {
  claim result.shows(field, center)

  simd512.enable()
  var halo = Halo {}
  for number in 0..27 {
    invariant halo.has_sides(field, center, number)

    step = point(number % 3 - 1, number / 3 % 3 - 1, number / 9 - 1)
    if field.find(center.plus(step)) is some(block) {
      copy_overlap(block.sides().inside, step, edit halo.inside)
      copy_overlap(block.sides().outside, step, edit halo.outside)
    }
  }

  halo.find_cubes()

  // The cubes come from the sides alone, so they're the grid's too.
  prove every z in -1..side - 2 {
    every y in -1..side - 2 {
      every x in -1..side - 2 { halo.has_cube(field, center, x, y, z) }
    }
  } by {
    sides_give_the_cube(halo, field, center, x, y, z)
  }

  halo
}

inline fn Halo.find_cubes(edit self) {
  claim @inside == old @inside and @outside == old @outside
  claim every z in -1..side - 2 {
    every y in -1..side - 2 {
      every x in -1..side - 2 { @follows_corners(x, y, z) }
    }
  }

  for at in 0..cube_rows {
    (inside, outside) = (rows_around(@inside, at), rows_around(@outside, at))
    known = (inside[0] | outside[0])
      & (inside[1] | outside[1])
      & (inside[2] | outside[2])
      & (inside[3] | outside[3])
    @known_cubes[at] = known & (known >> 1)
    @cut_cubes[at] = known & (known >> 1) & with_any_corner(inside) & with_any_corner(outside)
  }
}

// Copies the overlap with the block that's `step` away.
inline fn copy_overlap(points: PointSet, step: Point, edit rows: Rows) {
  proved require step.is_within(1)
  claim every z in -1..side - 1 {
    every y in -1..side - 1 {
      every x in -1..side - 1 {
        is_in_block = step_to(x) == step.x and step_to(y) == step.y and step_to(z) == step.z
        holds(rows, x, y, z) == (holds(old rows, x, y, z) or is_in_block and points.holds(x, y, z))
      }
    }
  }

  first = step.z * block_side
  for z in max(first, -1)..min(first + block_side, side - 1) {
    invariant every k in -1..side - 1 {
      every y in -1..side - 1 {
        at = row_index(y, k)
        rows[at]
          == if step_to(y) == step.y and first <= k < z {
            (old rows)[at] | aligned(
              points.rows[k.floor_mod(block_side) * block_side + y.floor_mod(block_side)],
              step.x,
            )
          } else {
            (old rows)[at]
          }
      }
    }

    from = points.rows.chunk(z - first, block_side)
    copy_layer(from, step, edit rows[row_index(-1, z)..row_index(-1, z) + side])
  }
}

inline fn copy_layer(from: [u16], step: Point, edit to: [Row]) {
  proved require from.size == block_side, to.size == side, step.is_within(1)
  claim every at in 0..side {
    to[at]
      == if step_to(at - 1) == step.y {
        (old to)[at] | aligned(from[(at - 1).floor_mod(block_side)], step.x)
      } else {
        (old to)[at]
      }
  }

  match step.y {
    -1 => to[0] |= aligned(from[block_side - 1], step.x)
    0 => for y in 0..block_side { to[y + 1] |= aligned(from[y], step.x) }
    else => for y in 0..2 { to[block_side + y + 1] |= aligned(from[y], step.x) }
  }
}

// Shifts a row of the block that's `step` away along x to its place in the halo.
inline fn aligned(row: u16, step: Int) -> Row {
  claim if -1 <= step <= 1 {
    every x in -1..side - 1 {
      has_bit32(result, x + 1) == (step_to(x) == step and has_bit(row, x.floor_mod(block_side)))
    }
  }

  (left, right) = match step {
    -1 => (0, block_side - 1)
    0 => (1, 0)
    else => (block_side + 1, 0)
  }

  (Row(row) <<% left) >> right
}

// Returns the four rows of points that a row of cubes lies between, in the order of their corners.
inline fn rows_around(rows: Rows, at: Int) -> [Row; 4] {
  [rows[at], rows[at + 1], rows[at + layer], rows[at + layer + 1]]
}

inline fn with_any_corner(rows: [Row; 4]) -> Row {
  [a, b, c, d] = rows
  (a | b | c | d) | ((a | b | c | d) >> 1)
}

// Returns the block's own points that are corners of a cut cube.
pub simd fn Halo.cut_corners(self) -> PointSet {
  claim every z in 0..block_side {
    every y in 0..block_side {
      every x in 0..block_side {
        result.holds(x, y, z)
          == any_corner(x - 1, y - 1, z - 1, (i, j, k) => holds(@cut_cubes, i, j, k))
      }
    }
  }

  simd512.enable()
  var corners = PointSet {}
  for z in 0..block_side {
    for y in 0..block_side {
      cubes = with_any_corner(rows_around(@cut_cubes, row_index(y - 1, z - 1)))
      corners.rows[z * block_side + y] = u16.wrap(cubes)
    }
  }

  corners
}

// Returns the block's own points that are next to one on the other side, along an axis.
pub simd fn Halo.crossing_ends(self, block: Block) -> PointSet {
  simd512.enable()
  sides = block.sides()
  next_to(@outside).within(sides.inside).plus(next_to(@inside).within(sides.outside))
}

const same_and_adjacent = [
  point(0, 0, 0),
  point(-1, 0, 0),
  point(1, 0, 0),
  point(0, -1, 0),
  point(0, 1, 0),
  point(0, 0, -1),
  point(0, 0, 1),
]

// Returns the points of the block `center` that are one step from a chosen one, along an axis.
// `chosen_in` takes the index of one of the field's blocks.
pub inline fn points_next_to(
  field: Field,
  center: Point,
  chosen_in: fn(Size) -> PointSet,
) -> PointSet {
  var chosen: Rows = [0; row_count]
  for step in same_and_adjacent {
    index = field.index_of(center.plus(step)) else continue
    copy_overlap(chosen_in(index), step, edit chosen)
  }

  next_to(chosen)
}

// Returns the block's own points that are one step from any of these, along an axis.
inline fn next_to(rows: Rows) -> PointSet {
  var points = PointSet {}
  for z in 0..block_side {
    for y in 0..block_side {
      at = row_index(y, z)
      across = rows[at - 1] | rows[at + 1] | rows[at - layer] | rows[at + layer]
      points.rows[z * block_side + y] = u16.wrap(rows[at] | (rows[at] >> 2) | (across >> 1))
    }
  }

  points
}

pub inline fn Halo.is_known(self, cube: Point) -> Bool {
  claim result == bit(@known_cubes, row_index(cube.y, cube.z), cube.x)

  (@known_cubes[row_index(cube.y, cube.z)] >> (cube.x + 1)) & 1 == 1
}

// Returns the cubes of a row whose six neighbors are all known.
pub inline fn Halo.enclosed_cubes(self, at: Int) -> Row {
  claim every x in 0..block_side { has_bit32(result, x + 1) == @is_enclosed(at, x) }

  known = @known_cubes
  (known[at] <<% 1)
    & (known[at] >> 1)
    & known[at - 1]
    & known[at + 1]
    & known[at - layer]
    & known[at + layer]
}

// Returns the set of inside corners, for the cube at `x` in a row.
pub inline fn Halo.inside_corners(self, at: Int, x: Int) -> u8 {
  claim @has_inside_corners(at, x, result)

  var set = u8(0)
  for k, row in rows_around(@inside, at) { set |= u8((row >> (x + 1)) & 3) << (2 * k) }
  set
}

// Returns the points of a row whose edge in one direction has a vertex. The edge's ends are on
// opposite sides, and it's in a cut cube, which may be one below it along the other axes.
pub inline fn Halo.crossed_edges(self, at: Int, direction: tetrahedra.Direction) -> Row {
  claim every x in 0..block_side { has_bit32(result, x + 1) == @has_vertex(at, x, direction) }

  Point { x, y, z } = tetrahedra.offset(direction)
  (below_y, below_z) = (1 - y, (1 - z) * layer)
  cubes = @cut_cubes[at]
    | @cut_cubes[at - below_y]
    | @cut_cubes[at - below_z]
    | @cut_cubes[at - below_y - below_z]
  (@inside[at] ^ (@inside[at + y + z * layer] >> x)) & (cubes | (cubes <<% (1 - x)))
}
