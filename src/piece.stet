// The piece of the surface that lies in an eighth of a block.
//
// Each edge of the grid belongs to the piece that its start is in, and only that piece has its
// vertex. A triangle at a piece's border refers to a neighbor's vertex and doesn't make its own, so
// there's no second copy that could differ, or that would need welding.
part proofs/piece

import masks
import cpu/simd512
import ./block { Block }
import ./field { Field }
import ./grid { Point, block_side, point }
import ./halo { Halo, row_index }
import ./ones
import ./simd_width { lanes }
import ./surface
import ./tetrahedra { Corner, Seam, Triangle, cuts, offset }

// The mesh file lists its vertices and triangles by cubes of this many points on a side.
pub const side = block_side / 2
pub type Place = u8 where it < side

// The edges that start in a row of points and have a vertex. Each point has a byte, with a bit for
// each direction.
pub type EdgeRow = u64

// A cube that the surface passes through, and its set of inside corners.
pub data CutCube { x: Place, y: Place, z: Place, inside: u8 }

// `at` counts pieces, so the piece's first point is at 8 times that.
pub type Piece {
  pub readonly at: Point,
  pub readonly edges: [EdgeRow; side * side],
  pub readonly ranks: [u16; side * side] = [0; side * side],  // The vertices before each row.
  pub readonly vertex_count: Size = 0,
  pub readonly cubes: List<CutCube> = [],
  pub readonly triangle_count: Size = 0,
  pub readonly rim: List<(CutCube, Triangle)> = [],  // These have no neighbor on their first side.
}
  claim @ranks[0] == 0 and every row in 0..side * side {
    @ranks[row] + count_ones(@edges[row], 64)
      == if row + 1 < side * side { @ranks[row + 1] } else { @vertex_count }
  }

fn Piece.new(at: Point, edges: [EdgeRow; side * side]) -> Piece {
  claim result.at == at and result.edges == edges and result.rim.is_empty()

  var ranks = [u16(0); side * side], count = 0
  for row in 0..side * side {
    invariant 0 <= count <= 64 * row and ranks[0] == 0
    invariant every k in 0..row {
      ranks[k] + count_ones(edges[k], 64) == if k + 1 < row { ranks[k + 1] } else { count }
    }

    invariant row > 0 or count == 0

    ranks[row] = u16(count)
    count += edges[row].count_ones()
  }

  Piece { at, edges, ranks, vertex_count: count }
}

// An edge's number has three bits each for its direction and its start's x, y and z, in that order.
pub const edge_count = 64 * side * side

pub spec fn Piece.has_edge(self, edge: Int) -> Bool {
  0 <= edge < edge_count and has_bit(@edges[edge / 64], edge % 64)
}

// How many vertices the piece has on the edges before this one.
pub spec fn Piece.rank(self, edge: Int) -> Int {
  if 0 <= edge < edge_count {
    @ranks[edge / 64] + count_ones(@edges[edge / 64], edge % 64)
  } else {
    @vertex_count
  }
}

// Each vertex has a rank of its own.
pub proof fn ranks_rise(piece: Piece, edge: Int, later: Int) {
  require 0 <= edge <= later <= edge_count
  decreases later
  claim piece.rank(edge) + Int(edge < later and piece.has_edge(edge)) <= piece.rank(later)

  if edge < later { ranks_rise(piece, edge, later - 1) }
}

// True if the piece has a vertex on just those of its edges where the whole grid has one.
pub spec fn Piece.has_edges_of(self, field: Field) -> Bool {
  every z in 0..side {
    every y in 0..side {
      every x in 0..side {
        every direction in 0..8 {
          has_bit(@edges[z * side + y], 8 * x + direction) == surface.has_vertex(
            field,
            @at.x * side + x,
            @at.y * side + y,
            @at.z * side + z,
            direction,
          )
        }
      }
    }
  }
}

// True if the piece lists each of its cubes that the surface cuts, once, and no others.
pub spec fn Piece.has_cubes_of(self, field: Field) -> Bool {
  (left, front, bottom) = (@at.x * side, @at.y * side, @at.z * side)
  is_rising(@cubes)
    and (every cube in @cubes {
      (x, y, z) = (left + cube.x, front + cube.y, bottom + cube.z)
      surface.is_cut(field, x, y, z) and surface.has_inside_corners(field, x, y, z, cube.inside)
    })
    and every number in 0..side * side * side {
      if surface.is_cut(
        field,
        left + number % side,
        front + number / side % side,
        bottom + number / (side * side),
      ) {
        any cube in @cubes { cube.number() == number }
      }
    }
}

// True if the piece's rim has just those of its cubes' seams that lead to an unknown cube.
pub spec fn Piece.has_rim_of(self, field: Field) -> Bool {
  opaque

  is_rim(@rim, @cubes, (cube, toward) => {
    not surface.is_known(
      field,
      @at.x * side + cube.x + toward.x,
      @at.y * side + cube.y + toward.y,
      @at.z * side + cube.z + toward.z,
    )
  })
}

pub spec fn is_rim(
  rim: [(CutCube, Triangle)],
  cubes: [CutCube],
  is_open: fn(CutCube, Point) -> Bool,
) -> Bool {
  (every cube in cubes {
    every seam in cuts[cube.inside].seams {
      not is_open(cube, seam.toward) or rim.has((cube, seam.triangle))
    }
  })
    and every entry in rim {
      cubes.has(entry.0) and any seam in cuts[entry.0.inside].seams {
        seam.triangle == entry.1 and is_open(entry.0, seam.toward)
      }
    }
}

pub spec fn CutCube.number(self) -> Int { @x + side * (@y + side * @z) }

pub spec fn is_rising(cubes: [CutCube]) -> Bool {
  every k in 1..cubes.size { cubes[k - 1].number() < cubes[k].number() }
}

// True if these pieces have each point of the block where a vertex's edge or a cut cube starts.
pub spec fn covers(pieces: [Box<Piece>], field: Field, block: Point) -> Bool {
  every corner in 0..8 { covers_corner(pieces, field, block, corner) }
}

// Returns those of a block's pieces that have a vertex or a triangle.
pub simd fn extract(field: Field, stored: Block) -> List<Box<Piece>> {
  claim every each in result {
    each.value.has_edges_of(field)
      and each.value.has_cubes_of(field)
      and each.value.has_rim_of(field)
  }

  claim covers(result, field, stored.at)
  claim surface.has_measured_corners(field, stored)

  simd512.enable()
  block = stored.at
  around = halo.gather(field, block)
  check_corners(field, stored, around)
  var pieces = List<Box<Piece>>()
  var cubes = [CutCube { x: 0, y: 0, z: 0, inside: 0 }; side * side * side]
  if around.cut_cubes.all(row => row == 0) {
    prove every corner in 0..8 { is_bare(field, block, corner) } by {
      uncut_block_is_bare(around, field, block, corner)
    }

    return pieces
  }

  for corner in u8(0)..8 {
    piece = cut_piece(field, block, around, corner, edit cubes)
    proof empty_piece_is_bare(piece, field, block, corner)
    if piece.vertex_count > 0 or not piece.cubes.is_empty() { pieces.push(Box.of(piece)) }
  }

  pieces
}

// A point that wasn't measured has a side though it may be unknown, so no triangle may rest on one.
// None does unless a slab ruled out the wrong side.
inline fn check_corners(field: Field, stored: Block, around: Halo) {
  proved require around.shows(field, stored.at)
  claim surface.has_measured_corners(field, stored)

  corners = around.cut_corners()
  if not stored.measured().has_all(corners) { panic("a cut cube's corners have been measured") }

  // The halo's cut cubes are the grid's, so their corners are too.
  prove every z in 0..block_side {
    every y in 0..block_side {
      every x in 0..block_side {
        at = stored.at
        corners.holds(x, y, z) == surface.is_cut_corner(
          field,
          at.x * block_side + x,
          at.y * block_side + y,
          at.z * block_side + z,
        )
      }
    }
  } by {
    halo.has_the_grids_corner(around, field, stored.at, x, y, z)
  }
}

// Returns the piece at one corner of a block.
inline fn cut_piece(
  field: Field,
  block: Point,
  around: Halo,
  corner: Corner,
  edit scratch: [CutCube; side * side * side],
) -> Piece {
  proved require around.shows(field, block)
  claim result.at == block.times(2).plus(offset(corner))
  claim result.has_edges_of(field)
  claim result.has_cubes_of(field)
  claim result.has_rim_of(field)

  first = offset(corner).times(side)
  var piece = Piece.new(block.times(2).plus(offset(corner)), find_edges(around, first))
  prove every z in 0..side {
    every y in 0..side {
      every x in 0..side {
        every direction in 0..8 {
          around.has_vertex(row_of(first, y, z), first.x + x, direction) == surface.has_vertex(
            field,
            piece.at.x * side + x,
            piece.at.y * side + y,
            piece.at.z * side + z,
            direction,
          )
        }
      }
    }
  } by {
    halo.has_the_grids_vertex(
      around,
      field,
      block,
      first.x + x,
      first.y + y,
      first.z + z,
      direction,
    )
  }

  piece.find_cubes(around, first, edit scratch)
  proof has_the_grids_rim(piece, field, block, around, first)
  prove every cube in piece.cubes {
    surface.has_inside_corners(
      field,
      piece.at.x * side + cube.x,
      piece.at.y * side + cube.y,
      piece.at.z * side + cube.z,
      cube.inside,
    )
  } by {
    halo.has_the_grids_cube(
      around,
      field,
      block,
      first.x + cube.x,
      first.y + cube.y,
      first.z + cube.z,
      cube.inside,
    )
  }

  piece
}

// `first` is the piece's first point in its block. Each lane works on one row.
inline fn find_edges(around: Halo, first: Point) -> [EdgeRow; side * side] {
  proved require is_first(first)
  claim every z in 0..side {
    every y in 0..side { is_edge_row(result[z * side + y], around, first, y, z) }
  }

  var edges = [EdgeRow(0); side * side]
  for z in 0..side {
    by_direction = find_starts(around, first, z)
    for y in 0..side { edges[z * side + y] = transpose(by_direction[y]) }
  }

  edges
}

// Returns a word for each row of a layer, in which each direction has a byte of starts.
inline fn find_starts(around: Halo, first: Point, z: Int) -> [u64; side] {
  proved require is_first(first), 0 <= z < side
  claim every y in 0..side { has_starts(result[y], around, first, y, z, 8) }

  var by_direction = [u64(0); side]
  for direction in u8(1)..8 {
    invariant every y in 0..side { has_starts(by_direction[y], around, first, y, z, direction) }

    for y in 0..side {
      starts = around.crossed_edges(row_index(first.y + y, first.z + z), direction)
      by_direction[y] = with_byte(by_direction[y], direction, starts, first)
    }
  }

  by_direction
}

// Adds the piece's part of a halo's row to one byte of a word.
inline fn with_byte(word: u64, byte: Int, row: halo.Row, first: Point) -> u64 {
  proved require is_first(first), 0 <= byte < 8
  claim every k in 0..8 {
    every x in 0..side {
      has_bit(result, 8 * k + x)
        == (has_bit(word, 8 * k + x) or k == byte and has_bit32(row, first.x + x + 1))
    }
  }

  word | (u64((row >> (first.x + 1)) & 0xff) << (8 * byte))
}

// Moves bit i of byte j to bit j of byte i.
inline fn transpose(bits: u64) -> u64 {
  claim every i in 0..8 {
    every j in 0..8 { has_bit(result, 8 * i + j) == has_bit(bits, 8 * j + i) }
  }

  ones = swap_bits(bits, 0x00aa_00aa_00aa_00aa, 7)
  twos = swap_bits(ones, 0x0000_cccc_0000_cccc, 14)
  swap_bits(twos, 0x0000_0000_f0f0_f0f0, 28)
}

// Swaps each bit in `mask` with the one that's `gap` above it.
inline fn swap_bits(bits: u64, mask: u64, gap: Int) -> u64 {
  changes = (bits ^ (bits >> gap)) & mask
  bits ^ changes ^ (changes << gap)
}

inline fn Piece.find_cubes(
  edit self,
  around: Halo,
  first: Point,
  edit scratch: [CutCube; side * side * side],
) {
  proved require is_first(first), @rim.is_empty()
  claim lists_cubes(@cubes, around, first, side * side * side)
    and lists_rim(@rim, @cubes, around, first)
  claim @at == old @at and @edges == old @edges

  var count = 0, triangle_count = 0
  for z in 0..side {
    invariant 0 <= count <= 64 * z and lists_cubes(scratch[..count], around, first, 64 * z)
    invariant lists_rim(@rim, scratch[..count], around, first)

    // The layer's cubes go in one word, so that its empty rows cost nothing.
    var cut = u64(0), enclosed = u64(0)
    for y in 0..side {
      invariant every j in 0..side {
        every x in 0..side {
          has_bit(cut, 8 * j + x) == (j < y and is_cut(around, first, 64 * z + 8 * j + x))
        }
      }

      invariant every j in 0..side {
        every x in 0..side {
          has_bit(enclosed, 8 * j + x)
            == (j < y and around.is_enclosed(row_of(first, j, z), first.x + x))
        }
      }

      row = row_index(first.y + y, first.z + z)
      cut = with_byte(cut, y, around.cut_cubes[row], first)
      enclosed = with_byte(enclosed, y, around.enclosed_cubes(row), first)
    }

    prove every k in 0..64 { has_bit(cut, k) == is_cut(around, first, 64 * z + k) } by {
      prove k == 8 * (k / 8) + k % 8
      prove has_bit(cut, 8 * (k / 8) + k % 8) == is_cut(around, first, 64 * z + 8 * (k / 8) + k % 8)
    }

    spec var done = 0
    while cut != 0 {
      invariant 0 <= done <= 64 and 0 <= count <= 64 * z + done
      invariant every k in 0..64 {
        has_bit(cut, k) == (k >= done and is_cut(around, first, 64 * z + k))
      }

      invariant lists_cubes(scratch[..count], around, first, 64 * z + done)
      invariant lists_rim(@rim, scratch[..count], around, first)

      bit = masks.first_set_bit(cut)
      (x, y) = (bit % side, bit / side)
      inside = around.inside_corners(row_index(first.y + y, first.z + z), first.x + x)
      cube = CutCube { x: u8(x), y: u8(y), z: u8(z), inside }
      prove every number in 64 * z + done..64 * z + bit { not is_cut(around, first, number) } by {
        prove not has_bit(cut, number - 64 * z)
      }

      proof lists_one_more(scratch[..count], cube, around, first, 64 * z + done)
      spec before = scratch[..count]
      scratch[count] = cube
      count += 1
      prove scratch[..count] == before + [cube]
      triangle_count += cuts[inside].triangles.size
      spec earlier_rim = @rim
      prove has_bit(enclosed, 8 * y + x) == around.is_enclosed(row_of(first, y, z), first.x + x)
      proof enclosed_cube_has_no_rim(@rim, around, first, cube)
      if (enclosed >> bit) & 1 == 0 { find_rim(around, first, cube, edit @rim) }
      proof rim_has_one_more(earlier_rim, @rim, before, cube, around, first)
      cut = masks.clear_first_set_bit(cut)
      spec done = bit + 1
    }

    prove every number in 64 * z + done..64 * z + 64 { not is_cut(around, first, number) } by {
      prove not has_bit(cut, number - 64 * z)
    }
  }

  (@cubes, @triangle_count) = (copy scratch[..count], triangle_count)
}

fn find_rim(around: Halo, first: Point, cube: CutCube, edit rim: List<(CutCube, Triangle)>) {
  claim adds_seams(old rim, rim, around, first, cube, cuts[cube.inside].seams)

  seams = cuts[cube.inside].seams
  for seam in seams {
    if not around.is_known(first.plus(cube.position()).plus(seam.toward)) {
      rim.push((cube, seam.triangle))
    }
  }
}

pub inline fn CutCube.position(self) -> Point { point(@x, @y, @z) }

// Lists the numbers of the edges whose vertices this piece owns, in order. The last is repeated to
// fill a vector.
pub inline fn Piece.list_edges(self, edit numbers: [u16; edge_count]) {
  claim every k in 0..@vertex_count {
    k < edge_count and @has_edge(numbers[k]) and @rank(numbers[k]) == k
  }

  var count = 0
  for row in 0..side * side {
    invariant count == @rank(64 * row) and 0 <= count <= edge_count
    invariant every k in 0..count { @has_edge(numbers[k]) and @rank(numbers[k]) == k }

    var bits = @edges[row]
    spec var done = 0
    while bits != 0 {
      invariant 0 <= done <= 64
        and count == @ranks[row] + count_ones(@edges[row], done)
        and 0 <= count <= edge_count
      invariant every k in 0..64 { has_bit(bits, k) == (k >= done and has_bit(@edges[row], k)) }

      bit = masks.first_set_bit(bits)
      proof ones.zeros_add_nothing(@edges[row], done, bit)
      numbers[count] = u16(64 * row + bit)
      count += 1
      bits = masks.clear_first_set_bit(bits)
      spec done = bit + 1
    }

    proof ones.zeros_add_nothing(@edges[row], done, 64)
  }

  if count > 0 {
    last = numbers[count - 1]
    numbers[count..count + lanes].fill(last)
  }
}
