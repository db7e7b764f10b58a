// Stitches the blocks' pieces into one mesh, by giving every vertex a number.
//
// The mesh stays in pieces, which take less than half the memory of flat lists. A reader asks for
// one piece at a time, so several threads can share that work too.
import parallel
import ./field { Field }
import ./grid { Point }
import ./piece { Piece, VertexName, owner_of }
import ./tetrahedra { offset }

pub type Mesh {
  pieces: List<Piece>,
  owners: List<[Int?; 8]>,     // For each piece, the pieces that its vertices' names refer to.
  first_vertices: List<Size>,  // For each piece, the number of the first vertex that it owns.
  pub readonly vertex_count: Size,
  pub readonly triangle_count: Size,
}

// A side of a triangle that no other triangle shares. Positions are in steps.
pub data RimEdge { from: Vertex, to: Vertex, opposite: Vertex }
pub data Vertex { number: Size, position: Point }

pub fn extract(field: Field) -> Mesh {
  pieces = parallel.map(field.blocks, block => piece.extract(field, block.at))
  owners = parallel.map(field.blocks, block => {
    var found: [Int?; 8] = [none; 8]
    for corner in u8(0)..8 { found[corner] = field.find(block.at.plus(offset(corner))) }
    found
  })

  var first_vertices = List<Size>(), vertex_count = 0, triangle_count = 0
  for each in pieces {
    first_vertices.push(vertex_count)
    vertex_count += each.vertex_count()
    triangle_count += each.triangles.size
  }

  Mesh { pieces, owners, first_vertices, vertex_count, triangle_count }
}

pub fn Mesh.piece_count(self) -> Size { @pieces.size }
pub fn Mesh.vertices_in(self, index: Size) -> Size { @pieces[index].vertex_count() }
pub fn Mesh.triangles_in(self, index: Size) -> Size { @pieces[index].triangles.size }

// Calls `visit` with each position in one piece. Vertices are numbered from 0 in the order that the
// pieces give them.
pub inline fn Mesh.each_vertex(self, index: Size, visit: fn(Point)) {
  @pieces[index].each_vertex(visit)
}

// Calls `visit` with the three vertex numbers of each triangle in one piece.
pub inline fn Mesh.each_triangle(self, index: Size, visit: fn([Size; 3])) {
  for [a, b, c] in @pieces[index].triangles {
    visit([@number(index, a), @number(index, b), @number(index, c)])
  }
}

pub fn Mesh.rim(self) -> List<RimEdge> {
  var edges = List<RimEdge>()
  for index, each in @pieces {
    for [a, b, c] in each.rim {
      edges.push(RimEdge {
        from: @vertex(index, a),
        to: @vertex(index, b),
        opposite: @vertex(index, c),
      })
    }
  }

  edges
}

inline fn Mesh.owner(self, index: Size, name: VertexName) -> Int {
  @owners[index][owner_of(name)] else panic("a known cube's corners are in stored blocks")
}

inline fn Mesh.number(self, index: Size, name: VertexName) -> Size {
  owner = @owner(index, name)
  @first_vertices[owner] + @pieces[owner].rank(name)
}

fn Mesh.vertex(self, index: Size, name: VertexName) -> Vertex {
  Vertex { number: @number(index, name), position: @pieces[@owner(index, name)].position(name) }
}
