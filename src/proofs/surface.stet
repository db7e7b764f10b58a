// Steps for the proofs in surface.stet.
part of surface

proof fn crossed_edge_has_vertex(field: Field, x: Int, y: Int, z: Int, inside: u8, edge: Edge) {
  require is_cut(field, x, y, z),
    has_inside_corners(field, x, y, z, inside),
    edge.is_crossed(inside)
  claim has_vertex_on(field, x, y, z, edge)

  corners_are_bits(field, x, y, z, inside)
  prove has_vertex_on(field, x, y, z, edge) by {
    cases edge.start
    cases edge.direction
  }
}

// This spells out `has_inside_corners`.
proof fn corners_are_bits(field: Field, x: Int, y: Int, z: Int, set: u8) {
  require has_inside_corners(field, x, y, z, set)
  claim has_bit(set, 0) == field.is_inside(x, y, z)
    and has_bit(set, 1) == field.is_inside(x + 1, y, z)
    and has_bit(set, 2) == field.is_inside(x, y + 1, z)
    and has_bit(set, 3) == field.is_inside(x + 1, y + 1, z)
    and has_bit(set, 4) == field.is_inside(x, y, z + 1)
    and has_bit(set, 5) == field.is_inside(x + 1, y, z + 1)
    and has_bit(set, 6) == field.is_inside(x, y + 1, z + 1)
    and has_bit(set, 7) == field.is_inside(x + 1, y + 1, z + 1)
}
