// Steps for the proofs in mesh.stet.
part of mesh

proof fn each_start_has_a_piece(mesh: Mesh, x: Int, y: Int, z: Int) {
  require is_near_grid(x, y, z), surface.starts_at(mesh.field, x, y, z)
  claim mesh.owner(x, y, z) is some(k)
    and k < mesh.pieces.size
    and mesh.pieces[k].value.at.has_point(piece.side, x, y, z)

  surface.starts_at_a_cut_corner(mesh.field, x, y, z)
  field.owns_its_points(mesh.field, x, y, z)
  if mesh.field.owner(x, y, z) is some(k) {
    piece.covers_each_start(mesh.pieces, mesh.field, mesh.field.blocks[k].at, x, y, z)
  }

  if mesh.pieces.find_where(each => each.value.at.has_point(piece.side, x, y, z)) is some(k) {
    grid.finds_each_point(mesh.indexes, mesh.pieces.map(each => each.value.at), k)
  }
}

proof fn number_is_in_piece(mesh: Mesh, k: Int, edge: Int) {
  require 0 <= k < mesh.pieces.size, mesh.pieces[k].value.has_edge(edge)
  claim 0 <= mesh.pieces[k].value.rank(edge) < mesh.pieces[k].value.vertex_count

  piece.ranks_rise(mesh.pieces[k].value, edge, piece.edge_count)
}

proof fn firsts_rise(mesh: Mesh, k: Int, later: Int) {
  require 0 <= k < later <= mesh.pieces.size
  decreases later
  claim mesh.first_vertices[k] + mesh.pieces[k].value.vertex_count
    <= (mesh.first_vertices.get(later) else mesh.vertex_count)

  if k + 1 < later { firsts_rise(mesh, k, later - 1) }
}

proof fn ranks_differ(mesh: Mesh, j: Int, one: Int, k: Int, other: Int) {
  require 0 <= j < mesh.pieces.size, 0 <= k < mesh.pieces.size, j != k or one != other
  require mesh.pieces[j].value.has_edge(one), mesh.pieces[k].value.has_edge(other)
  claim mesh.first_vertices[j] + mesh.pieces[j].value.rank(one)
    != mesh.first_vertices[k] + mesh.pieces[k].value.rank(other)

  number_is_in_piece(mesh, j, one)
  number_is_in_piece(mesh, k, other)
  if j == k {
    piece.ranks_rise(mesh.pieces[k].value, min(one, other), max(one, other))
  } else {
    firsts_rise(mesh, min(j, k), max(j, k))
  }
}
