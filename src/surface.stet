// What the mesh of a field should be, in terms of the whole grid and with no blocks. The claims in
// halo.stet and piece.stet say that their bits and lists agree with this.
//
// A cube is named by its lowest corner, and an edge by its start and its direction.
import ./field { Field }

// True if every corner of the cube has a side.
pub spec fn is_known(field: Field, x: Int, y: Int, z: Int) -> Bool {
  opaque

  not any_corner(
    x,
    y,
    z,
    (i, j, k) => not field.is_inside(i, j, k) and not field.is_outside(i, j, k),
  )
}

// True if the cube is known, and has corners on both sides. Only such a cube gets triangles.
pub spec fn is_cut(field: Field, x: Int, y: Int, z: Int) -> Bool {
  opaque

  is_known(field, x, y, z)
    and any_corner(x, y, z, (i, j, k) => field.is_inside(i, j, k))
    and any_corner(x, y, z, (i, j, k) => field.is_outside(i, j, k))
}

pub spec fn any_corner(x: Int, y: Int, z: Int, is_so: fn(Int, Int, Int) -> Bool) -> Bool {
  is_so(x, y, z)
    or is_so(x + 1, y, z)
    or is_so(x, y + 1, z)
    or is_so(x + 1, y + 1, z)
    or is_so(x, y, z + 1)
    or is_so(x + 1, y, z + 1)
    or is_so(x, y + 1, z + 1)
    or is_so(x + 1, y + 1, z + 1)
}
