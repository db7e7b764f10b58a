// The piece of the surface that lies in an eighth of a block.
//
// Each edge of the grid belongs to the piece that its start is in, and only that piece has its
// vertex. A triangle at a piece's border refers to a neighbor's vertex and doesn't make its own, so
// there's no second copy that could differ, or that would need welding.
import cpu/simd512
import ./field { Field }
import ./grid { Point, block_side, point }
import ./halo { Halo, row_index }
import ./tetrahedra { Triangle, cuts, offset }

// The mesh file lists its vertices and triangles by cubes of this many points on a side.
pub const side = block_side / 2
pub type Place = u8 where it < side

// The edges that start in a row of points and have a vertex. Each point has a byte, with a bit for
// each direction.
pub type EdgeRow = u64

// A cube that the surface passes through, and its set of inside corners.
pub data CutCube { x: Place, y: Place, z: Place, inside: u8 }

// `at` counts pieces, so the piece's first point is at 8 times that.
pub type Piece {
  pub readonly at: Point,
  pub readonly edges: [EdgeRow; side * side],
  pub readonly ranks: [u16; side * side] = [0; side * side],  // The vertices before each row.
  pub readonly vertex_count: Size = 0,
  pub readonly cubes: List<CutCube> = [],
  pub readonly triangle_count: Size = 0,
  pub readonly rim: List<(CutCube, Triangle)> = [],  // These have no neighbor on their first side.
}

// Returns those of a block's pieces that have a vertex.
pub simd fn extract(field: Field, block: Point) -> List<Box<Piece>> {
  simd512.enable()
  around = halo.gather(field, block)
  var pieces = List<Box<Piece>>()
  var cubes = [CutCube { x: 0, y: 0, z: 0, inside: 0 }; side * side * side]
  if around.cut_cubes.all(row => row == 0) { return pieces }

  for corner in u8(0)..8 {
    first = offset(corner).times(side)
    var piece = Piece { at: block.times(2).plus(offset(corner)), edges: find_edges(around, first) }
    for row in 0..side * side {
      piece.ranks[row] = u16(piece.vertex_count)
      piece.vertex_count += piece.edges[row].count_ones()
    }

    piece.find_cubes(around, first, edit cubes)
    if piece.vertex_count > 0 or piece.triangle_count > 0 { pieces.push(Box.of(piece)) }
  }

  pieces
}

// `first` is the piece's first point in its block. Each lane works on one row.
inline fn find_edges(around: Halo, first: Point) -> [EdgeRow; side * side] {
  var edges = [EdgeRow(0); side * side]
  for z in 0..side {
    var by_direction = [u64(0); side]
    for direction in u8(1)..8 {
      for y in 0..side {
        starts = around.crossed_edges(row_index(first.y + y, first.z + z), direction)
        by_direction[y] |= u64((starts >> (first.x + 1)) & 0xff) << (8 * direction)
      }
    }

    for y in 0..side { edges[z * side + y] = transpose(by_direction[y]) }
  }

  edges
}

// Moves bit i of byte j to bit j of byte i.
inline fn transpose(bits: u64) -> u64 {
  ones = swap_bits(bits, 0x00aa_00aa_00aa_00aa, 7)
  twos = swap_bits(ones, 0x0000_cccc_0000_cccc, 14)
  swap_bits(twos, 0x0000_0000_f0f0_f0f0, 28)
}

// Swaps each bit in `mask` with the one that's `gap` above it.
inline fn swap_bits(bits: u64, mask: u64, gap: Int) -> u64 {
  changes = (bits ^ (bits >> gap)) & mask
  bits ^ changes ^ (changes << gap)
}

inline fn Piece.find_cubes(edit self, around: Halo, first: Point, edit scratch: [CutCube]) {
  var count = 0, triangle_count = 0
  for z in 0..side {
    // The layer's cubes go in one word, so that its empty rows cost nothing.
    var cut = u64(0), enclosed = u64(0)
    for y in 0..side {
      row = row_index(first.y + y, first.z + z)
      cut |= u64((around.cut_cubes[row] >> (first.x + 1)) & 0xff) << (side * y)
      enclosed |= u64((around.enclosed_cubes(row) >> (first.x + 1)) & 0xff) << (side * y)
    }

    while cut != 0 {
      bit = cut.trailing_zeros()
      (x, y) = (bit % side, bit / side)
      inside = around.inside_corners(row_index(first.y + y, first.z + z), first.x + x)
      cube = CutCube { x: u8(x), y: u8(y), z: u8(z), inside }
      scratch[count] = cube
      count += 1
      triangle_count += cuts[inside].triangles.size
      if (enclosed >> bit) & 1 == 0 { @find_rim(around, first, cube) }
      cut &= cut - 1
    }
  }

  (@cubes, @triangle_count) = (copy scratch[..count], triangle_count)
}

fn Piece.find_rim(edit self, around: Halo, first: Point, cube: CutCube) {
  for seam in cuts[cube.inside].seams {
    if not around.is_known(first.plus(cube.position()).plus(seam.toward)) {
      @rim.push((cube, seam.triangle))
    }
  }
}

pub inline fn CutCube.position(self) -> Point { point(@x, @y, @z) }

// An edge's number has three bits each for its direction and its start's x, y and z, in that order.
pub const edge_count = 64 * side * side

// Lists the numbers of the edges whose vertices this piece owns, in order. The last is repeated to
// fill a vector.
pub inline fn Piece.list_edges(self, edit numbers: [u16; edge_count]) {
  var count = 0
  for row in 0..side * side {
    var bits = @edges[row]
    while bits != 0 {
      numbers[count] = u16(64 * row + bits.trailing_zeros())
      count += 1
      bits &= bits - 1
    }
  }

  if count > 0 {
    last = numbers[count - 1]
    numbers[count..count + 16].fill(last)
  }
}
