// What the mesh of a field should be, in terms of the whole grid and with no blocks. The claims in
// halo.stet and piece.stet say that their bits and lists agree with this.
//
// A cube is named by its lowest corner, and an edge by its start and its direction.
part proofs/surface

import ./block { Block }
import ./field { Field }
import ./grid { block_side }
import ./tetrahedra { Edge, Seam, Triangle, cuts, offset }

// True if every corner of the cube has a side.
pub spec fn is_known(field: Field, x: Int, y: Int, z: Int) -> Bool {
  opaque

  not any_corner(
    x,
    y,
    z,
    (i, j, k) => not field.is_inside(i, j, k) and not field.is_outside(i, j, k),
  )
}

// True if the cube is known, and has corners on both sides. Only such a cube gets triangles.
pub spec fn is_cut(field: Field, x: Int, y: Int, z: Int) -> Bool {
  opaque

  is_known(field, x, y, z)
    and any_corner(x, y, z, (i, j, k) => field.is_inside(i, j, k))
    and any_corner(x, y, z, (i, j, k) => field.is_outside(i, j, k))
}

// True if `set` has a bit for each of the cube's corners that's inside, and no others.
pub spec fn has_inside_corners(field: Field, x: Int, y: Int, z: Int, set: u8) -> Bool {
  opaque

  every corner in 0..8 {
    has_bit(set, corner) == field.is_inside(x + corner % 2, y + corner / 2 % 2, z + corner / 4)
  }
}

// True if the edge's ends are on opposite sides, and it's an edge of a cut cube. That cube may be
// one below the start along each axis that the edge doesn't follow.
pub spec fn has_vertex(field: Field, x: Int, y: Int, z: Int, direction: Int) -> Bool {
  opaque

  (step_x, step_y, step_z) = (direction % 2, direction / 2 % 2, direction / 4)
  (below_x, below_y, below_z) = (x + step_x - 1, y + step_y - 1, z + step_z - 1)
  field.is_inside(x, y, z) != field.is_inside(x + step_x, y + step_y, z + step_z)
    and (is_cut(field, x, y, z)
      or is_cut(field, below_x, y, z)
      or is_cut(field, x, below_y, z)
      or is_cut(field, below_x, below_y, z)
      or is_cut(field, x, y, below_z)
      or is_cut(field, below_x, y, below_z)
      or is_cut(field, x, below_y, below_z)
      or is_cut(field, below_x, below_y, below_z))
}

// True if the mesh has a vertex on an edge that starts at this point, or triangles in its cube.
pub spec fn starts_at(field: Field, x: Int, y: Int, z: Int) -> Bool {
  opaque

  is_cut(field, x, y, z) or any direction in 0..8 { has_vertex(field, x, y, z, direction) }
}

pub spec fn is_cut_corner(field: Field, x: Int, y: Int, z: Int) -> Bool {
  opaque

  any_corner(x - 1, y - 1, z - 1, (i, j, k) => is_cut(field, i, j, k))
}

// True if no cut cube has a corner in this block whose side is only a guess.
pub spec fn has_measured_corners(field: Field, block: Block) -> Bool {
  opaque

  every z in 0..block_side {
    every y in 0..block_side {
      every x in 0..block_side {
        (left, front, bottom) =
          (block.at.x * block_side, block.at.y * block_side, block.at.z * block_side)
        block.measured().holds(x, y, z) or not is_cut_corner(field, left + x, front + y, bottom + z)
      }
    }
  }
}

pub spec fn any_corner(x: Int, y: Int, z: Int, is_so: fn(Int, Int, Int) -> Bool) -> Bool {
  is_so(x, y, z)
    or is_so(x + 1, y, z)
    or is_so(x, y + 1, z)
    or is_so(x + 1, y + 1, z)
    or is_so(x, y, z + 1)
    or is_so(x + 1, y, z + 1)
    or is_so(x, y + 1, z + 1)
    or is_so(x + 1, y + 1, z + 1)
}

// Each edge that a cut cube's triangle is on has a vertex.
pub proof fn triangles_have_vertices(
  field: Field,
  x: Int,
  y: Int,
  z: Int,
  inside: u8,
  triangle: Triangle,
) {
  require is_cut(field, x, y, z),
    has_inside_corners(field, x, y, z, inside),
    cuts[inside].triangles.has(triangle)
  claim every edge in triangle {
    edge.is_crossed(inside) and has_vertex_on(field, x, y, z, edge)
  }

  crossed_edge_has_vertex(field, x, y, z, inside, triangle[0])
  crossed_edge_has_vertex(field, x, y, z, inside, triangle[1])
  crossed_edge_has_vertex(field, x, y, z, inside, triangle[2])
}

pub spec fn has_vertex_on(field: Field, x: Int, y: Int, z: Int, edge: Edge) -> Bool {
  has_vertex(field, x + edge.start % 2, y + edge.start / 2 % 2, z + edge.start / 4, edge.direction)
}

// There are no cracks: if the cube beyond a seam is known, then it's cut too, and just one of its
// triangles has the seam's side the other way around, between the same two edges of the grid.
pub proof fn seams_meet(field: Field, x: Int, y: Int, z: Int, inside: u8, seam: Seam, other: u8) {
  require has_inside_corners(field, x, y, z, inside), cuts[inside].seams.has(seam)
  require is_known(field, x + seam.toward.x, y + seam.toward.y, z + seam.toward.z)
  require has_inside_corners(field, x + seam.toward.x, y + seam.toward.y, z + seam.toward.z, other)
  claim is_cut(field, x + seam.toward.x, y + seam.toward.y, z + seam.toward.z)
  claim cuts[other].continues(seam)
  claim every k in 0..2 {
    edge = seam.triangle[k]
    offset(edge.start) == offset(seam.across(edge).start).plus(seam.toward)
  }

  tetrahedra.seams_are_sound(inside, seam, other)
  corners_are_bits(field, x, y, z, inside)
  corners_are_bits(field, x + seam.toward.x, y + seam.toward.y, z + seam.toward.z, other)
  tetrahedra.fits_by_corners(inside, seam, other)
}
