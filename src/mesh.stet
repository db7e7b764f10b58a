// Stitches the pieces into one mesh, by giving every vertex a number.
//
// The mesh stays in pieces, which say only which edges and cubes the surface passes through. A
// reader asks for one piece at a time, and its positions and numbers are worked out then. So
// several threads can share that work, while another writes the file.
import masks
import parallel
import ./field { Field }
import ./grid { Point, PointIndex, block_side, point }
import ./ones
import ./piece { EdgeRow, Piece }
import ./tally { Sample, unknown }
import ./tetrahedra { Direction, Edge, crossing, cuts, is_crossed, offset }

// The pieces are sorted by position, which owes nothing to the order of the scans or to which
// thread finished first.
pub type Mesh {
  field: Field,
  pieces: List<Box<Piece>>,
  indexes: PointIndex,
  first_vertices: List<Size>,  // For each piece, the number of the first vertex that it owns.
  pub readonly vertex_count: Size,
  pub readonly triangle_count: Size,
}

// A side of a triangle that no other triangle shares. Positions are in steps.
pub data RimEdge { from: Vertex, to: Vertex, opposite: Vertex }
pub data Vertex { number: Size, position: Point }

pub fn extract(take field: Field) -> Mesh {
  var pieces = List<Box<Piece>>()
  for some_pieces in take parallel.map(field.blocks, block => piece.extract(field, block.at)) {
    pieces.append(some_pieces)
  }

  pieces.sort_by_int(each => each.at.key())
  var first_vertices = List<Size>(), vertex_count = 0, triangle_count = 0
  for each in pieces {
    first_vertices.push(vertex_count)
    vertex_count += each.vertex_count
    triangle_count += each.triangle_count
  }

  indexes = PointIndex.new(pieces.map(each => each.at))
  Mesh { field, pieces, indexes, first_vertices, vertex_count, triangle_count }
}

pub fn Mesh.piece_count(self) -> Size { @pieces.size }

// These count the pieces from `start` up to `end`.
pub fn Mesh.vertices_in(self, start: Size, end: Size) -> Size {
  @pieces[start..end].sum(each => each.vertex_count)
}

pub fn Mesh.triangles_in(self, start: Size, end: Size) -> Size {
  @pieces[start..end].sum(each => each.triangle_count)
}

// The positions of as many vertices as a vector holds, in steps.
pub const lanes = 16
pub data VertexGroup { xs: [i32; lanes], ys: [i32; lanes], zs: [i32; lanes] }

pub inline fn VertexGroup.position(self, k: Int) -> Point { point(@xs[k], @ys[k], @zs[k]) }

type Coordinate = i32 where -2 * grid.reach <= it <= 2 * grid.reach

// The points that a piece's edges start and end at make a cube with this side.
const span = piece.side + 1

// Calls `visit` with each group of vertices in one piece, and how many of its lanes are in use.
// Vertices are numbered from 0 in the order that the pieces give them.
pub inline fn Mesh.each_vertex_group(self, index: Size, visit: fn(VertexGroup, Size)) {
  each = @pieces[index]
  first = each.at.times(piece.side)
  var samples = [i32(unknown); span * span * span], edges = [u16(0); piece.edge_count]
  @copy_samples(first, edit samples)
  each.list_edges(edit edges)
  (origin_x, origin_y, origin_z) = (Coordinate(first.x), Coordinate(first.y), Coordinate(first.z))
  for done in 0..each.vertex_count by lanes {
    some_edges = edges[done..done + lanes]
    (starts, ends) = samples_at_ends(some_edges, samples)
    var xs = [i32(0); lanes], ys = [i32(0); lanes], zs = [i32(0); lanes]
    for k in 0..lanes {
      ((x, y, z), (step_x, step_y, step_z)) = start_and_step(some_edges[k])
      fraction = crossing(starts[k], ends[k])
      xs[k] = i32(tetrahedra.coordinate(origin_x + x, step_x, fraction))
      ys[k] = i32(tetrahedra.coordinate(origin_y + y, step_y, fraction))
      zs[k] = i32(tetrahedra.coordinate(origin_z + z, step_z, fraction))
    }

    visit(VertexGroup { xs, ys, zs }, min(lanes, each.vertex_count - done))
  }
}

// Takes an edge's number in its piece apart.
inline fn start_and_step(number: u16) -> ((i32, i32, i32), (i32, i32, i32)) {
  edge = i32(number)
  (
    ((edge >> 3) & 7, (edge >> 6) & 7, (edge >> 9) & 7),
    (edge & 1, (edge >> 1) & 1, (edge >> 2) & 1),
  )
}

// The lanes are checked together, since a test in each would keep the loop from being a vector's.
inline fn samples_at_ends(
  edges: [u16],
  samples: [i32; span * span * span],
) -> ([Sample; lanes], [Sample; lanes]) {
  require edges.size == lanes
  claim every k in 0..lanes { is_crossed(result.0[k], result.1[k]) }

  var starts = [unknown; lanes], ends = [unknown; lanes]
  for k in 0..lanes {
    ((x, y, z), (step_x, step_y, step_z)) = start_and_step(edges[k])
    start = x + span * (y + span * z)
    end = start + step_x + span * (step_y + span * step_z)
    (starts[k], ends[k]) = (i16.wrap(samples[Int(start)]), i16.wrap(samples[Int(end)]))
  }

  if masks.bitmask_x16(k => is_crossed(starts[k], ends[k])) != 0xffff { edge_is_not_crossed() }
  (starts, ends)
}

fn edge_is_not_crossed() -> never { panic("a vertex's edge has a known end on each side") }

// Copies the samples around the piece that starts at `first`. Its last ones may be in other blocks.
fn Mesh.copy_samples(self, first: Point, edit samples: [i32; span * span * span]) {
  (low, _) = first.divide(block_side)
  (high, _) = first.plus(point(1, 1, 1).times(piece.side)).divide(block_side)
  grid.each_point(low, high, at => {
    block = @field.find(at) else return
    shift = at.times(block_side).plus(first.times(-1))
    block.each_sample(
      shift.times(-1),
      shift.times(-1).plus(point(span, span, span)),
      (place, sample) => {
        Point { x, y, z } = place.plus(shift)
        samples[x + span * (y + span * z)] = sample
      },
    )
  })
}

// A row's edges, and the number of its first vertex.
data NumberedRow { edges: EdgeRow = 0, first: Size = 0 }

// Returns the directions in which a point of the row has vertices, and the first one's number.
inline fn NumberedRow.at(self, x: Int) -> (u8, Size) {
  require 0 <= x < 8
  claim every k in 0..8 { has_bit(result.0, k) == has_bit(@edges, 8 * x + k) }
  claim result.1 == @first + count_ones(@edges, 8 * x)

  (u8.wrap(@edges >> (8 * x)), @first + ones.below(@edges, 8 * x))
}

inline fn number_of(directions: u8, first: Size, direction: Direction) -> Size {
  claim result == first + count_ones(directions, direction)

  if (directions >> direction) & 1 == 0 {
    panic("a piece makes each vertex that its neighbors use")
  }

  first + (directions & ((u8(1) << direction) - 1)).count_ones()
}

inline fn Mesh.numbered_row(self, index: Size, y: Int, z: Int) -> NumberedRow {
  row = z * piece.side + y
  NumberedRow {
    edges: @pieces[index].edges[row],
    first: @first_vertices[index] + @pieces[index].ranks[row],
  }
}

// Calls `visit` with the three vertex numbers of each triangle in one piece.
pub inline fn Mesh.each_triangle(self, index: Size, visit: fn([Size; 3])) {
  // These are all the rows that the cubes touch, by z, y and the step to their piece along x.
  var rows = [[[NumberedRow {}; 2]; piece.side + 1]; piece.side + 1]
  for corner in u8(0)..8 {
    step = offset(corner)
    owner = @indexes.find(@pieces[index].at.plus(step)) else continue
    for z in 0..(if step.z == 0 { piece.side } else { 1 }) {
      for y in 0..(if step.y == 0 { piece.side } else { 1 }) {
        rows[step.z * piece.side + z][step.y * piece.side + y][step.x] = @numbered_row(owner, y, z)
      }
    }
  }

  var directions = [u8(0); 8], firsts = [Size(0); 8]
  for cube in @pieces[index].cubes {
    // No edge of a cube starts at its highest corner.
    for corner in u8(0)..7 {
      Point { x, y, z } = cube.position().plus(offset(corner))
      (directions[corner], firsts[corner]) = rows[z][y][x / piece.side].at(x % piece.side)
    }

    for [a, b, c] in cuts[cube.inside].triangles {
      visit([
        number_of(directions[a.start], firsts[a.start], a.direction),
        number_of(directions[b.start], firsts[b.start], b.direction),
        number_of(directions[c.start], firsts[c.start], c.direction),
      ])
    }
  }
}

pub fn Mesh.rim(self) -> List<RimEdge> {
  parallel
    .map(@pieces, each => each.rim.map(((cube, [a, b, c])) => {
      at = each.at.times(piece.side).plus(cube.position())
      RimEdge { from: @vertex(at, a), to: @vertex(at, b), opposite: @vertex(at, c) }
    }))
    .flatten()
}

fn Mesh.vertex(self, cube: Point, edge: Edge) -> Vertex {
  start = cube.plus(offset(edge.start))
  (owner, Point { x, y, z }) = start.divide(piece.side)
  index = @indexes.find(owner) else panic("a piece makes each vertex that its neighbors use")
  (directions, first) = @numbered_row(index, y, z).at(x)
  (near, far) = (@field.sample(start), @field.sample(start.plus(offset(edge.direction))))
  if not is_crossed(near, far) { edge_is_not_crossed() }
  Vertex {
    number: number_of(directions, first, edge.direction),
    position: tetrahedra.vertex(start, edge.direction, crossing(near, far)),
  }
}
