// Steps for the proofs in mesh.stet.
part of mesh

proof fn each_start_has_a_piece(mesh: Mesh, x: Int, y: Int, z: Int) {
  require is_near_grid(x, y, z), surface.starts_at(mesh.field, x, y, z)
  claim mesh.owner(x, y, z) is some(k)
    and k < mesh.pieces.size
    and mesh.pieces[k].value.at.has_point(piece.side, x, y, z)

  field.owns_its_points(mesh.field, x, y, z)
  if mesh.field.owner(x, y, z) is some(k) {
    piece.covers_each_start(mesh.pieces, mesh.field, mesh.field.blocks[k].at, x, y, z)
  }
}

proof fn number_is_in_piece(mesh: Mesh, k: Int, edge: Int) {
  require 0 <= k < mesh.pieces.size, mesh.pieces[k].value.has_edge(edge)
  claim 0 <= mesh.pieces[k].value.rank(edge) < mesh.pieces[k].value.vertex_count

  piece.ranks_rise(mesh.pieces[k].value, edge, piece.edge_count)
}

proof fn firsts_rise(mesh: Mesh, k: Int, later: Int) {
  require 0 <= k < later <= mesh.pieces.size
  decreases later
  claim mesh.first_vertices[k] + mesh.pieces[k].value.vertex_count
    <= (mesh.first_vertices.get(later) else mesh.vertex_count)

  if k + 1 < later { firsts_rise(mesh, k, later - 1) }
}

proof fn ranks_differ(mesh: Mesh, j: Int, one: Int, k: Int, other: Int) {
  require 0 <= j < mesh.pieces.size, 0 <= k < mesh.pieces.size, j != k or one != other
  require mesh.pieces[j].value.has_edge(one), mesh.pieces[k].value.has_edge(other)
  claim mesh.first_vertices[j] + mesh.pieces[j].value.rank(one)
    != mesh.first_vertices[k] + mesh.pieces[k].value.rank(other)

  number_is_in_piece(mesh, j, one)
  if j == k {
    piece.ranks_rise(mesh.pieces[k].value, min(one, other), max(one, other))
  }
}

// True if this is a piece's row at y and z, each of which may count from the piece before.
spec fn Mesh.is_row(self, row: NumberedRow, index: Int, y: Int, z: Int) -> Bool {
  at = z.floor_mod(piece.side) * piece.side + y.floor_mod(piece.side)
  0 <= index < @pieces.size
    and row.edges == @pieces[index].value.edges[at]
    and row.first == @first_vertices[index] + @pieces[index].value.ranks[at]
}

// True if it has the rows of the pieces at the first `count` corners, wherever there is one.
spec fn Mesh.has_rows(self, rows: Rows, at: Point, count: Int) -> Bool {
  every z in 0..span {
    every y in 0..span {
      every x in 0..2 {
        (step_y, step_z) = (y / piece.side, z / piece.side)
        if x + 2 * step_y + 4 * step_z < count
            and @indexes.place_of(at.x + x, at.y + step_y, at.z + step_z) is some(k) {
          @is_row(rows[z][y][x], k, y, z)
        }
      }
    }
  }
}

// True if `number_of` gives the right number for each vertex whose edge starts at this point.
spec fn Mesh.numbers_edges(self, directions: u8, first: Size, x: Int, y: Int, z: Int) -> Bool {
  opaque

  every direction in 0..8 {
    if surface.has_vertex(@field, x, y, z, direction) {
      has_bit(directions, direction)
        and first + count_ones(directions, direction) == @number(x, y, z, direction)
    }
  }
}

proof fn row_numbers_edges(
  mesh: Mesh,
  rows: Rows,
  at: Point,
  x: Int,
  y: Int,
  z: Int,
  directions: u8,
  first: Size,
) {
  require mesh.has_rows(rows, at, 8),
    at.is_within(grid.reach),
    0 <= x < span,
    0 <= y < span,
    0 <= z < span
  require every k in 0..8 {
    has_bit(directions, k) == has_bit(rows[z][y][x / piece.side].edges, 8 * (x % piece.side) + k)
  }

  require first
    == rows[z][y][x / piece.side].first
      + count_ones(rows[z][y][x / piece.side].edges, 8 * (x % piece.side))
  claim mesh.numbers_edges(
    directions,
    first,
    at.x * piece.side + x,
    at.y * piece.side + y,
    at.z * piece.side + z,
  )

  (i, j, k) = (at.x * piece.side + x, at.y * piece.side + y, at.z * piece.side + z)
  row = rows[z][y][x / piece.side]
  prove every direction in 0..8 {
    if surface.has_vertex(mesh.field, i, j, k, direction) {
      has_bit(directions, direction)
        and first + count_ones(directions, direction) == mesh.number(i, j, k, direction)
    }
  } by {
    each_vertex_is_made(mesh, i, j, k, direction)
    ones.same_bits_count_the_same(row.edges, 8 * (x % piece.side), directions, direction)
    prove mesh.owner(i, j, k) is some(index) and mesh.is_row(row, index, y, z)
  }
}

// The same, for the first `count` corners of a cube.
spec fn Mesh.numbers_corners(
  self,
  directions: [u8; 8],
  firsts: [Size; 8],
  x: Int,
  y: Int,
  z: Int,
  count: Int,
) -> Bool {
  every k in 0..min(count, 8) {
    @numbers_edges(directions[k], firsts[k], x + k % 2, y + k / 2 % 2, z + k / 4)
  }
}

proof fn corners_number_triangle(
  mesh: Mesh,
  directions: [u8; 8],
  firsts: [Size; 8],
  x: Int,
  y: Int,
  z: Int,
  inside: u8,
  triangle: Triangle,
) {
  require mesh.numbers_corners(directions, firsts, x, y, z, 7), cuts[inside].triangles.has(triangle)
  require surface.is_cut(mesh.field, x, y, z),
    surface.has_inside_corners(mesh.field, x, y, z, inside)
  claim every edge in triangle {
    has_bit(directions[edge.start], edge.direction)
      and firsts[edge.start] + count_ones(directions[edge.start], edge.direction)
        == mesh.number_on(x, y, z, edge)
  }

  surface.triangles_have_vertices(mesh.field, x, y, z, inside, triangle)
  prove every edge in triangle { edge.start < 7 }
}

spec data Start { x: Int, y: Int, z: Int }

// The point of the grid where an edge starts, from its number in the piece that begins at `first`.
spec fn start_of(first: Point, edge: Int) -> Start {
  Start { x: first.x + edge / 8 % 8, y: first.y + edge / 64 % 8, z: first.z + edge / 512 % 8 }
}

// True if the position is this many 256ths of the way along an edge.
spec fn is_on_edge(position: Point, start: Start, direction: Int, fraction: Int) -> Bool {
  position.x == 256 * start.x + direction % 2 * fraction
    and position.y == 256 * start.y + direction / 2 % 2 * fraction
    and position.z == 256 * start.z + direction / 4 * fraction
}

proof fn listed_edge_has_its_number(mesh: Mesh, index: Int, first: Point, edge: Int) {
  require 0 <= index < mesh.pieces.size, mesh.pieces[index].value.has_edge(edge)
  require first == mesh.pieces[index].value.at.times(piece.side)

  spec start = start_of(first, edge)
  spec (x, y, z) = (start.x, start.y, start.z)
  claim surface.has_vertex(mesh.field, x, y, z, edge % 8)
  claim mesh.number(x, y, z, edge % 8)
    == mesh.first_vertices[index] + mesh.pieces[index].value.rank(edge)

  prove edge_number(x, y, z, edge % 8) == edge
}
