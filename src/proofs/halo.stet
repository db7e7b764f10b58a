// What a halo's bits stand for, and lemmas that take them to the whole grid's edges and cubes.
part of halo

pub spec fn holds(rows: Rows, x: Int, y: Int, z: Int) -> Bool {
  -1 <= y < side - 1 and -1 <= z < side - 1 and has_bit32(rows[(z + 1) * layer + y + 1], x + 1)
}

pub spec fn bit(rows: Rows, at: Int, x: Int) -> Bool {
  0 <= at < row_count and has_bit32(rows[at], x + 1)
}

// True if it has the sides of the points in the first `count` of the 27 blocks, and no others.
pub spec fn Halo.has_sides(self, field: Field, center: Point, count: Int) -> Bool {
  (left, front, bottom) = (center.x * block_side, center.y * block_side, center.z * block_side)
  every z in -1..side - 1 {
    every y in -1..side - 1 {
      every x in -1..side - 1 {
        is_copied = 13 + step_to(x) + 3 * step_to(y) + 9 * step_to(z) < count
        holds(@inside, x, y, z) == (is_copied and field.is_inside(left + x, front + y, bottom + z))
          and holds(@outside, x, y, z)
            == (is_copied and field.is_outside(left + x, front + y, bottom + z))
      }
    }
  }
}

// The step to the block that has this position, along one axis.
pub spec fn step_to(position: Int) -> Int {
  if position < 0 { -1 } else if position < block_side { 0 } else { 1 }
}

// `surface.has_vertex`, for the point at `x` in a row.
pub spec fn Halo.has_vertex(self, at: Int, x: Int, direction: Int) -> Bool {
  opaque

  (step_x, step_y, step_z) = (direction % 2, direction / 2 % 2, direction / 4)
  (below_y, below_z) = (1 - step_y, (1 - step_z) * layer)
  bit(@inside, at, x) != bit(@inside, at + step_y + step_z * layer, x + step_x)
    and (@is_cut_along(at, x, step_x)
      or @is_cut_along(at - below_y, x, step_x)
      or @is_cut_along(at - below_z, x, step_x)
      or @is_cut_along(at - below_y - below_z, x, step_x))
}

pub spec fn Halo.is_cut_along(self, at: Int, x: Int, step: Int) -> Bool {
  bit(@cut_cubes, at, x) or bit(@cut_cubes, at, x + step - 1)
}

pub proof fn has_the_grids_vertex(
  halo: Halo,
  field: Field,
  center: Point,
  x: Int,
  y: Int,
  z: Int,
  direction: Int,
) {
  require halo.shows(field, center)
  require 0 <= x < block_side, 0 <= y < block_side, 0 <= z < block_side, 0 <= direction < 8
  claim halo.has_vertex(row_index(y, z), x, direction) == surface.has_vertex(
    field,
    center.x * block_side + x,
    center.y * block_side + y,
    center.z * block_side + z,
    direction,
  )
}

// `surface.has_inside_corners`, for the cube at `x` in a row.
pub spec fn Halo.has_inside_corners(self, at: Int, x: Int, set: u8) -> Bool {
  opaque

  every corner in 0..8 {
    has_bit(set, corner) == bit(@inside, at + corner / 2 % 2 + corner / 4 * layer, x + corner % 2)
  }
}

pub proof fn has_the_grids_cube(
  halo: Halo,
  field: Field,
  center: Point,
  x: Int,
  y: Int,
  z: Int,
  set: u8,
) {
  require halo.shows(field, center), 0 <= x < block_side, 0 <= y < block_side, 0 <= z < block_side
  require halo.has_inside_corners(row_index(y, z), x, set)
  claim surface.has_inside_corners(
    field,
    center.x * block_side + x,
    center.y * block_side + y,
    center.z * block_side + z,
    set,
  )
}

pub spec fn Halo.is_enclosed(self, at: Int, x: Int) -> Bool {
  opaque

  bit(@known_cubes, at, x - 1)
    and bit(@known_cubes, at, x + 1)
    and bit(@known_cubes, at - 1, x)
    and bit(@known_cubes, at + 1, x)
    and bit(@known_cubes, at - layer, x)
    and bit(@known_cubes, at + layer, x)
}

// True if the cube's two bits follow from the sides that the halo has for its corners.
spec fn Halo.follows_corners(self, x: Int, y: Int, z: Int) -> Bool {
  is_known = not any_corner(
    x,
    y,
    z,
    (i, j, k) => not holds(@inside, i, j, k) and not holds(@outside, i, j, k),
  )
  is_cut = is_known
    and any_corner(x, y, z, (i, j, k) => holds(@inside, i, j, k))
    and any_corner(x, y, z, (i, j, k) => holds(@outside, i, j, k))
  holds(@known_cubes, x, y, z) == is_known and holds(@cut_cubes, x, y, z) == is_cut
}

proof fn sides_give_the_cube(halo: Halo, field: Field, center: Point, x: Int, y: Int, z: Int) {
  require halo.has_sides(field, center, 27), halo.follows_corners(x, y, z)
  require -1 <= x < side - 2, -1 <= y < side - 2, -1 <= z < side - 2
  claim halo.has_cube(field, center, x, y, z)
}

pub proof fn has_the_grids_corner(halo: Halo, field: Field, center: Point, x: Int, y: Int, z: Int) {
  require halo.shows(field, center), 0 <= x < block_side, 0 <= y < block_side, 0 <= z < block_side
  claim any_corner(x - 1, y - 1, z - 1, (i, j, k) => holds(halo.cut_cubes, i, j, k))
    == surface.is_cut_corner(
      field,
      center.x * block_side + x,
      center.y * block_side + y,
      center.z * block_side + z,
    )
}
