// Stitches the pieces into one mesh, by giving every vertex a number.
//
// The mesh stays in pieces, which say only which edges and cubes the surface passes through. A
// reader asks for one piece at a time, and its positions and numbers are worked out then. So
// several threads can share that work, while another writes the file.
part proofs/mesh

import masks
import parallel
import ./field { Field }
import ./gauge
import ./grid { Point, PointIndex, block_side, is_near_grid, point }
import ./ones
import ./piece { CutCube, EdgeRow, Piece, edge_number }
import ./simd_width { lanes }
import ./surface
import ./tally { Sample, unknown }
import ./tetrahedra {
  Direction, Edge, Fraction, Triangle, crossing, cuts, is_crossed, map_corners, offset,
}
import ./view { View }

// The pieces are sorted by position, which owes nothing to the order of the scans or to which
// thread finished first.
pub type Mesh {
  field: Field,
  pieces: List<Box<Piece>>,
  indexes: PointIndex,
  first_vertices: List<Size>,  // For each piece, the number of the first vertex that it owns.
  pub readonly vertex_count: Size,
  pub readonly triangle_count: Size,
}
  claim are_right(@pieces, @field) and have_every_start(@pieces, @field)
  claim @indexes.is_of(@pieces.map(each => each.value.at))
  claim every block in @field.blocks { surface.has_measured_corners(@field, block) }
  claim counts_vertices(@first_vertices, @pieces, @vertex_count)

// True if each piece has the whole grid's vertices, cut cubes and rim.
spec fn are_right(pieces: [Box<Piece>], field: Field) -> Bool {
  every each in pieces {
    each.value.has_edges_of(field)
      and each.value.has_cubes_of(field)
      and each.value.has_rim_of(field)
  }
}

// True if there's a piece wherever a vertex's edge or a cut cube starts.
spec fn have_every_start(pieces: [Box<Piece>], field: Field) -> Bool {
  every block in field.blocks { piece.covers(pieces, field, block.at) }
}

spec fn counts_vertices(firsts: [Size], pieces: [Box<Piece>], total: Int) -> Bool {
  firsts.size == pieces.size and (firsts.get(0) else total) == 0 and every k, each in pieces {
    firsts[k] + each.value.vertex_count == (firsts.get(k + 1) else total)
  }
}

// The number of the vertex on an edge of the grid, or -1 if no piece has the edge.
spec fn Mesh.number(self, x: Int, y: Int, z: Int, direction: Int) -> Int {
  opaque

  k = @owner(x, y, z) else return -1
  if k < @pieces.size {
    @first_vertices[k] + @pieces[k].value.rank(edge_number(x, y, z, direction))
  } else {
    -1
  }
}

// The same, for an edge of the cube at x, y and z.
spec fn Mesh.number_on(self, x: Int, y: Int, z: Int, edge: Edge) -> Int {
  @number(x + edge.start % 2, y + edge.start / 2 % 2, z + edge.start / 4, edge.direction)
}

spec fn Mesh.owner(self, x: Int, y: Int, z: Int) -> Size? {
  @indexes.place_of(x.floor_div(piece.side), y.floor_div(piece.side), z.floor_div(piece.side))
}

// Each vertex of the grid is made by a piece, and has a number that's in the file.
pub proof fn each_vertex_is_made(mesh: Mesh, x: Int, y: Int, z: Int, direction: Int) {
  require is_near_grid(x, y, z),
    0 <= direction < 8,
    surface.has_vertex(mesh.field, x, y, z, direction)
  claim mesh.owner(x, y, z) is some(k)
    and k < mesh.pieces.size
    and mesh.pieces[k].value.at.has_point(piece.side, x, y, z)
    and mesh.pieces[k].value.has_edge(edge_number(x, y, z, direction))
  claim 0 <= mesh.number(x, y, z, direction) < mesh.vertex_count

  each_start_has_a_piece(mesh, x, y, z)
  if mesh.owner(x, y, z) is some(k) {
    number_is_in_piece(mesh, k, edge_number(x, y, z, direction))
    firsts_rise(mesh, k, mesh.pieces.size)
  }
}

// No two vertices have the same number.
pub proof fn numbers_differ(mesh: Mesh, one: (Point, Direction), other: (Point, Direction)) {
  require one != other,
    is_near_grid(one.0.x, one.0.y, one.0.z),
    is_near_grid(other.0.x, other.0.y, other.0.z)
  require surface.has_vertex(mesh.field, one.0.x, one.0.y, one.0.z, one.1)
  require surface.has_vertex(mesh.field, other.0.x, other.0.y, other.0.z, other.1)
  claim mesh.number(one.0.x, one.0.y, one.0.z, one.1)
    != mesh.number(other.0.x, other.0.y, other.0.z, other.1)

  ((a, a_direction), (b, b_direction)) = (one, other)
  each_vertex_is_made(mesh, a.x, a.y, a.z, a_direction)
  each_vertex_is_made(mesh, b.x, b.y, b.z, b_direction)
  if mesh.owner(a.x, a.y, a.z) is some(j) and mesh.owner(b.x, b.y, b.z) is some(k) {
    ranks_differ(
      mesh,
      j,
      edge_number(a.x, a.y, a.z, a_direction),
      k,
      edge_number(b.x, b.y, b.z, b_direction),
    )
  }
}

// Nor do two have the same position. `is_on_edge` is what `each_vertex_group` proves of each.
pub proof fn positions_differ(
  position: Point,
  one: (Start, Direction, Fraction),
  other: (Start, Direction, Fraction),
) {
  require is_on_edge(position, one.0, one.1, one.2), is_on_edge(position, other.0, other.1, other.2)
  claim one.0 == other.0 and one.1 == other.1
}

// A side of a triangle that no other triangle shares. Positions are in steps.
pub data RimEdge { from: Vertex, to: Vertex, opposite: Vertex }
pub data Vertex { number: Size, position: Point }

// No surface is made up. If a mesh's field is one that `field.fuse` returned, carved or not, then
// enough scans saw each corner of each cube that has triangles, and saw air at the corners that are
// outside.
pub proof fn triangles_have_evidence(mesh: Mesh, views: [View], min_scans: Int, at: Point) {
  require every block in mesh.field.blocks { field.has_evidence(block, views, min_scans) }
  require is_near_grid(at.x, at.y, at.z), surface.is_cut_corner(mesh.field, at.x, at.y, at.z)

  (block, place) = (at.divide(block_side).0, at.divide(block_side).1)
  index = grid.index_in_block(place.x, place.y, place.z)
  claim field.scans_that_saw(views, gauge.position(block, index)) >= min_scans
  claim if mesh.field.is_outside(at.x, at.y, at.z) {
    field.scans_that_saw_air(views, gauge.position(block, index)) >= min_scans
  }

  field.owns_its_points(mesh.field, at.x, at.y, at.z)
  if mesh.field.owner(at.x, at.y, at.z) is some(k) {
    stored = mesh.field.blocks[k]
    prove stored.at == block and stored.measured().holds(place.x, place.y, place.z)
  }
}

pub fn extract(take field: Field) -> Mesh {
  claim identical(result.field, field)

  pieces = find_pieces(field)
  var first_vertices = List<Size>(), vertex_count = 0, triangle_count = 0
  for each in pieces {
    first_vertices.push(vertex_count)
    vertex_count += each.vertex_count
    triangle_count += each.triangle_count
  }

  indexes = PointIndex.new(pieces.map(each => each.at))
  Mesh { field, pieces, indexes, first_vertices, vertex_count, triangle_count }
}

fn find_pieces(field: Field) -> List<Box<Piece>> {
  claim are_right(result, field) and have_every_start(result, field)
  claim every block in field.blocks { surface.has_measured_corners(field, block) }

  var pieces = List<Box<Piece>>()
  for done, some_pieces in take parallel.map(field.blocks, block => piece.extract(field, block)) {
    invariant are_right(pieces, field)
    invariant every k in 0..done { piece.covers(pieces, field, field.blocks[k].at) }

    pieces.append(some_pieces)
  }

  pieces.sort_by_int(each => each.at.key())
  pieces
}

pub fn Mesh.piece_count(self) -> Size { @pieces.size }

// The point of the grid at a piece's lowest corner.
pub fn Mesh.first_point(self, index: Size) -> Point { @pieces[index].at.times(piece.side) }

// These count the pieces from `start` up to `end`.
pub fn Mesh.vertices_in(self, start: Size, end: Size) -> Size {
  @pieces[start..end].sum(each => each.vertex_count)
}

pub fn Mesh.triangles_in(self, start: Size, end: Size) -> Size {
  @pieces[start..end].sum(each => each.triangle_count)
}

// The positions of as many vertices as a vector holds, in steps.
pub data VertexGroup { xs: [i32; lanes], ys: [i32; lanes], zs: [i32; lanes] }

pub inline fn VertexGroup.position(self, k: Int) -> Point { point(@xs[k], @ys[k], @zs[k]) }

type Coordinate = i32 where -2 * grid.reach <= it <= 2 * grid.reach

// The points that a piece's edges start and end at make a cube with this side.
const span = piece.side + 1

// Calls `visit` with each group of vertices in one piece, and how many of its lanes are in use.
// Vertices are numbered from 0 in the order that the pieces give them.
pub inline fn Mesh.each_vertex_group(self, index: Size, visit: fn(VertexGroup, Size)) {
  each = @pieces[index]
  first = each.at.times(piece.side)
  var samples = [i32(unknown); span * span * span], edges = [u16(0); piece.edge_count]
  @copy_samples(first, edit samples)
  each.list_edges(edit edges)
  origin = (Coordinate(first.x), Coordinate(first.y), Coordinate(first.z))
  for done in 0..each.vertex_count by lanes {
    some_edges = edges[done..done + lanes]
    (starts, ends) = samples_at_ends(some_edges, samples)
    group = place_vertices(origin, some_edges, starts, ends)
    count = min(lanes, each.vertex_count - done)

    // Each vertex is on the edge whose number it takes, so a triangle gets the vertex that it
    // names.
    prove every k in 0..count {
      (start, direction) = (start_of(first, some_edges[k]), some_edges[k] % 8)
      surface.has_vertex(@field, start.x, start.y, start.z, direction)
        and @number(start.x, start.y, start.z, direction) == @first_vertices[index] + done + k
        and is_on_edge(group.position(k), start, direction, crossing(starts[k], ends[k]))
    } by {
      listed_edge_has_its_number(self, index, first, some_edges[k])
    }

    visit(group, count)
  }
}

inline fn place_vertices(
  origin: (Coordinate, Coordinate, Coordinate),
  edges: [u16],
  starts: [Sample; lanes],
  ends: [Sample; lanes],
) -> VertexGroup {
  proved require edges.size == lanes, every k in 0..lanes { is_crossed(starts[k], ends[k]) }
  claim every k in 0..lanes {
    start = start_of(point(origin.0, origin.1, origin.2), edges[k])
    is_on_edge(result.position(k), start, edges[k] % 8, crossing(starts[k], ends[k]))
  }

  var xs = [i32(0); lanes], ys = [i32(0); lanes], zs = [i32(0); lanes]
  for k in 0..lanes {
    ((x, y, z), (step_x, step_y, step_z)) = start_and_step(edges[k])
    fraction = crossing(starts[k], ends[k])
    xs[k] = i32(tetrahedra.coordinate(origin.0 + x, step_x, fraction))
    ys[k] = i32(tetrahedra.coordinate(origin.1 + y, step_y, fraction))
    zs[k] = i32(tetrahedra.coordinate(origin.2 + z, step_z, fraction))
  }

  VertexGroup { xs, ys, zs }
}

// Takes an edge's number in its piece apart.
inline fn start_and_step(number: u16) -> ((i32, i32, i32), (i32, i32, i32)) {
  edge = i32(number)
  (
    ((edge >> 3) & 7, (edge >> 6) & 7, (edge >> 9) & 7),
    (edge & 1, (edge >> 1) & 1, (edge >> 2) & 1),
  )
}

// The lanes are checked together, since a test in each would keep the loop from being a vector's.
inline fn samples_at_ends(
  edges: [u16],
  samples: [i32; span * span * span],
) -> ([Sample; lanes], [Sample; lanes]) {
  require edges.size == lanes
  claim every k in 0..lanes { is_crossed(result.0[k], result.1[k]) }

  var starts = [unknown; lanes], ends = [unknown; lanes]
  for k in 0..lanes {
    ((x, y, z), (step_x, step_y, step_z)) = start_and_step(edges[k])
    start = x + span * (y + span * z)
    end = start + step_x + span * (step_y + span * step_z)
    (starts[k], ends[k]) = (i16.wrap(samples[Int(start)]), i16.wrap(samples[Int(end)]))
  }

  if masks.bitmask_x16(k => is_crossed(starts[k], ends[k])) != 0xffff { edge_is_not_crossed() }
  (starts, ends)
}

fn edge_is_not_crossed() -> never { panic("a vertex's edge has a known end on each side") }

// Copies the samples around the piece that starts at `first`. Its last ones may be in other blocks.
fn Mesh.copy_samples(self, first: Point, edit samples: [i32; span * span * span]) {
  (low, _) = first.divide(block_side)
  (high, _) = first.plus(point(1, 1, 1).times(piece.side)).divide(block_side)
  grid.each_point(low, high, at => {
    block = @field.find(at) else return
    shift = at.times(block_side).plus(first.times(-1))
    block.each_sample(
      shift.times(-1),
      shift.times(-1).plus(point(span, span, span)),
      (place, sample) => {
        Point { x, y, z } = place.plus(shift)
        samples[x + span * (y + span * z)] = sample
      },
    )
  })
}

// A row's edges, and the number of its first vertex.
data NumberedRow { edges: EdgeRow = 0, first: Size = 0 }

// Returns the directions in which a point of the row has vertices, and the first one's number.
inline fn NumberedRow.at(self, x: Int) -> (u8, Size) {
  require 0 <= x < 8
  claim every k in 0..8 { has_bit(result.0, k) == has_bit(@edges, 8 * x + k) }
  claim result.1 == @first + count_ones(@edges, 8 * x)

  (u8.wrap(@edges >> (8 * x)), @first + ones.below(@edges, 8 * x))
}

inline fn number_of(directions: u8, first: Size, direction: Direction) -> Size {
  proved require has_bit(directions, direction)
  claim result == first + count_ones(directions, direction)

  first + (directions & ((u8(1) << direction) - 1)).count_ones()
}

inline fn Mesh.numbered_row(self, index: Size, y: Int, z: Int) -> NumberedRow {
  row = z * piece.side + y
  NumberedRow {
    edges: @pieces[index].edges[row],
    first: @first_vertices[index] + @pieces[index].ranks[row],
  }
}

// All the rows that a piece's cubes touch, by z, y and the step to their piece along x.
type Rows = [[[NumberedRow; 2]; span]; span]

inline fn Mesh.rows_around(self, at: Point) -> Rows {
  claim @has_rows(result, at, 8)

  var rows = [[[NumberedRow {}; 2]; span]; span]
  for corner in u8(0)..8 {
    step = offset(corner)
    owner = @indexes.find(at.plus(step)) else continue
    @copy_rows(owner, step, edit rows)
  }

  rows
}

// Copies the rows of the piece that's `step` away.
inline fn Mesh.copy_rows(self, owner: Size, step: Point, edit rows: Rows) {
  proved require 0 <= step.x <= 1, 0 <= step.y <= 1, 0 <= step.z <= 1
  claim every z in 0..span {
    every y in 0..span {
      every x in 0..2 {
        if x == step.x and y / piece.side == step.y and z / piece.side == step.z {
          @is_row(rows[z][y][x], owner, y, z)
        } else {
          rows[z][y][x] == (old rows)[z][y][x]
        }
      }
    }
  }

  (front, bottom) = (step.y * piece.side, step.z * piece.side)
  (back, top) = (min(front + piece.side, span), min(bottom + piece.side, span))
  for z in bottom..top {
    for y in front..back {
      invariant every k in 0..span {
        every j in 0..span {
          every x in 0..2 {
            if x == step.x and front <= j < back and (bottom <= k < z or k == z and j < y) {
              @is_row(rows[k][j][x], owner, j, k)
            } else {
              rows[k][j][x] == (old rows)[k][j][x]
            }
          }
        }
      }

      rows[z][y][step.x] = @numbered_row(owner, y - front, z - bottom)
    }
  }
}

// Calls `visit` with the three vertex numbers of each triangle in one piece.
pub inline fn Mesh.each_triangle(self, index: Size, visit: fn([Size; 3])) {
  at = @pieces[index].at
  rows = @rows_around(at)
  var directions = [u8(0); 8], firsts = [Size(0); 8]
  for cube in @pieces[index].cubes {
    spec (left, front, bottom) =
      (at.x * piece.side + cube.x, at.y * piece.side + cube.y, at.z * piece.side + cube.z)

    // No edge of a cube starts at its highest corner.
    for corner in u8(0)..7 {
      Point { x, y, z } = cube.position().plus(offset(corner))
      (directions[corner], firsts[corner]) = rows[z][y][x / piece.side].at(x % piece.side)
      proof row_numbers_edges(self, rows, at, x, y, z, directions[corner], firsts[corner])
    }

    for triangle in cuts[cube.inside].triangles {
      [a, b, c] = triangle
      proof corners_number_triangle(
        self, directions, firsts, left, front, bottom, cube.inside, triangle,
      )
      numbers = [
        number_of(directions[a.start], firsts[a.start], a.direction),
        number_of(directions[b.start], firsts[b.start], b.direction),
        number_of(directions[c.start], firsts[c.start], c.direction),
      ]

      // A vertex's number depends only on its edge of the grid, whichever piece asks.
      prove numbers[0] == @number_on(left, front, bottom, a)
        and numbers[1] == @number_on(left, front, bottom, b)
        and numbers[2] == @number_on(left, front, bottom, c)
      visit(numbers)
    }
  }
}

// The same triangles, by their corners' positions in steps.
pub inline fn Mesh.each_placed_triangle(self, index: Size, visit: fn([Point; 3])) {
  first = @first_point(index)
  for cube in @pieces[index].cubes {
    for triangle in cuts[cube.inside].triangles {
      visit(map_corners(triangle, edge => @vertex(first.plus(cube.position()), edge).position))
    }
  }
}

pub fn Mesh.rim(self) -> List<RimEdge> {
  parallel
    .map(@pieces, each => each.rim.map(((cube, [a, b, c])) => {
      at = each.at.times(piece.side).plus(cube.position())
      RimEdge { from: @vertex(at, a), to: @vertex(at, b), opposite: @vertex(at, c) }
    }))
    .flatten()
}

fn Mesh.vertex(self, cube: Point, edge: Edge) -> Vertex {
  start = cube.plus(offset(edge.start))
  (owner, Point { x, y, z }) = start.divide(piece.side)
  index = @indexes.find(owner) else panic("a piece makes each vertex that its neighbors use")
  (directions, first) = @numbered_row(index, y, z).at(x)
  if (directions >> edge.direction) & 1 == 0 {
    panic("a piece makes each vertex that its neighbors use")
  }

  (near, far) = (@field.sample(start), @field.sample(start.plus(offset(edge.direction))))
  if not is_crossed(near, far) { edge_is_not_crossed() }
  Vertex {
    number: number_of(directions, first, edge.direction),
    position: tetrahedra.vertex(start, edge.direction, crossing(near, far)),
  }
}
