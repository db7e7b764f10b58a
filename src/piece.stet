// The piece of the surface that lies in one block.
//
// Each edge of the grid belongs to the block that its start is in, and only that block makes its
// vertex. A triangle at a block's border names a neighbor's vertex and doesn't make its own, so
// there's no second copy that could differ, or that would need welding.
import ./field { Field }
import ./grid { Point, block_side, block_volume, index_in_block, position_in_block }
import ./halo { Halo }
import ./tetrahedra { Corner, Direction, Fraction, Triangle, crossing, cuts, offset }

// An edge of a block is numbered by its start's index, times 8, plus its direction.
const edge_count = 8 * block_volume
const word_count = edge_count / 64

// Names a vertex by its edge's number, plus `edge_count` times the block that owns it. That block
// is given as a Corner: 0 is this one, and 1 to 7 are the ones above it along x, y and z.
pub type VertexName = u16 where it < 8 * edge_count

pub inline fn owner_of(name: VertexName) -> Corner { u8(name / edge_count) }

pub type Piece {
  pub readonly block: Point,
  pub readonly triangles: List<[VertexName; 3]> = [],
  pub readonly rim: List<[VertexName; 3]> = [],  // These have no neighbor along their first side.
  crossed: [u64; word_count] = [0; word_count],  // There's a bit for each edge that has a vertex.
  ranks: [u16; word_count] = [0; word_count],  // How many bits are set before each word.
  fractions: List<Fraction> = [],  // There's one for each vertex, in the order of their edges.
}

pub fn extract(field: Field, block: Point) -> Piece {
  around = halo.gather(field, block)
  var piece = Piece { block }
  around.each_cut_cube((cube, inside) => {
    cut = cuts[inside]

    // A cube just below the block may need one of its vertices that none of its own cubes does.
    piece.mark_edges(cube, cut.crossed)
    if cube.x < 0 or cube.y < 0 or cube.z < 0 { return }

    var starts = [VertexName(0); 8]
    for corner in u8(0)..8 { starts[corner] = first_name(cube.plus(offset(corner))) }
    for triangle in cut.triangles { piece.triangles.push(names(starts, triangle)) }
    for seam in cut.seams {
      if not around.is_known(cube.plus(seam.toward)) {
        piece.rim.push(names(starts, seam.triangle))
      }
    }
  })

  piece.place_vertices(around)
  piece
}

inline fn Piece.mark_edges(edit self, cube: Point, crossed: [u8; 8]) {
  for corner in u8(0)..8 {
    Point { x, y, z } = cube.plus(offset(corner))
    if 0 <= x < block_side and 0 <= y < block_side and 0 <= z < block_side {
      @crossed[y + block_side * z] |= u64(crossed[corner]) << (8 * x)
    }
  }
}

// Returns the name that a point's edges have before their direction is added. The point may be just
// past the end of the block.
inline fn first_name(at: Point) -> VertexName {
  require 0 <= at.x <= block_side, 0 <= at.y <= block_side, 0 <= at.z <= block_side

  owner = at.x / block_side + 2 * (at.y / block_side) + 4 * (at.z / block_side)
  index = index_in_block(at.x % block_side, at.y % block_side, at.z % block_side)
  u16(owner * edge_count + 8 * index)
}

inline fn names(starts: [VertexName; 8], triangle: Triangle) -> [VertexName; 3] {
  [a, b, c] = triangle
  [starts[a.start] | a.direction, starts[b.start] | b.direction, starts[c.start] | c.direction]
}

fn Piece.place_vertices(edit self, around: Halo) {
  var count = 0
  for word in 0..word_count {
    @ranks[word] = u16(count)
    count += @crossed[word].count_ones()
  }

  @fractions.reserve(count)
  each_edge(@crossed, (start, direction) => {
    @fractions.push(crossing(around.sample(start), around.sample(start.plus(offset(direction)))))
  })
}

inline fn each_edge(crossed: [u64; word_count], visit: fn(Point, Direction)) {
  for word in 0..word_count {
    var bits = crossed[word]
    while bits != 0 {
      edge = 64 * word + bits.trailing_zeros()
      visit(position_in_block(edge / 8), u8(edge % 8))
      bits &= bits - 1
    }
  }
}

pub fn Piece.vertex_count(self) -> Size { @fractions.size }

// Calls `visit` with the position of each vertex that this piece owns, in steps.
pub inline fn Piece.each_vertex(self, visit: fn(Point)) {
  first = @block.times(block_side)
  var rank = 0
  each_edge(@crossed, (start, direction) => {
    visit(tetrahedra.vertex(first.plus(start), direction, @fractions[rank]))
    rank += 1
  })
}

// Returns how many of this piece's vertices come before the named one, which it has to own.
pub inline fn Piece.rank(self, name: VertexName) -> Size {
  (word, bit) = (name % edge_count / 64, name % 64)
  if (@crossed[word] >> bit) & 1 == 0 { panic("a block makes each vertex that its neighbors name") }
  @ranks[word] + (@crossed[word] & ((u64(1) << bit) - 1)).count_ones()
}

// Returns the position of a vertex that this piece owns, in steps.
pub fn Piece.position(self, name: VertexName) -> Point {
  start = @block.times(block_side).plus(position_in_block(name % edge_count / 8))
  tetrahedra.vertex(start, u8(name % 8), @fractions[@rank(name)])
}
