// The terms and lemmas for the proofs in piece.stet.
part of piece

spec fn is_first(first: Point) -> Bool {
  0 <= first.x <= side and 0 <= first.y <= side and 0 <= first.z <= side
}

spec fn row_of(first: Point, y: Int, z: Int) -> Int {
  (first.z + z + 1) * halo.layer + first.y + y + 1
}

spec fn is_edge_row(row: EdgeRow, around: Halo, first: Point, y: Int, z: Int) -> Bool {
  every x in 0..side {
    every direction in 0..8 {
      has_bit(row, 8 * x + direction)
        == (direction > 0 and around.has_vertex(row_of(first, y, z), first.x + x, direction))
    }
  }
}

// True if the word has the starts of the edges whose directions are below `count`.
spec fn has_starts(word: u64, around: Halo, first: Point, y: Int, z: Int, count: Int) -> Bool {
  every direction in 0..8 {
    every x in 0..side {
      has_bit(word, 8 * direction + x)
        == (0 < direction < count
          and around.has_vertex(row_of(first, y, z), first.x + x, direction))
    }
  }
}

spec fn is_cut(around: Halo, first: Point, number: Int) -> Bool {
  opaque

  halo.bit(
    around.cut_cubes,
    row_of(first, number / side % side, number / (side * side)),
    first.x + number % side,
  )
}

// True if these are the halo's cut cubes whose numbers in the piece are below `end`, in order.
spec fn lists_cubes(cubes: [CutCube], around: Halo, first: Point, end: Int) -> Bool {
  is_rising(cubes)
    and (every cube in cubes {
      cube.number() < end
        and is_cut(around, first, cube.number())
        and around.has_inside_corners(row_of(first, cube.y, cube.z), first.x + cube.x, cube.inside)
    })
    and every number in 0..end {
      if is_cut(around, first, number) {
        any cube in cubes { cube.number() == number }
      }
    }
}

proof fn lists_one_more(cubes: [CutCube], cube: CutCube, around: Halo, first: Point, end: Int) {
  require lists_cubes(cubes, around, first, end),
    end <= cube.number(),
    is_cut(around, first, cube.number())
  require around.has_inside_corners(row_of(first, cube.y, cube.z), first.x + cube.x, cube.inside)
  require every number in end..cube.number() { not is_cut(around, first, number) }
  claim lists_cubes(cubes + [cube], around, first, cube.number() + 1)
}

// True if this is the position of the piece at one corner of the block.
pub spec fn is_at_corner(at: Point, block: Point, corner: Int) -> Bool {
  at.x == 2 * block.x + corner % 2
    and at.y == 2 * block.y + corner / 2 % 2
    and at.z == 2 * block.z + corner / 4
}

// True if no vertex's edge and no cut cube starts in the piece at one corner of the block.
pub spec fn is_bare(field: Field, block: Point, corner: Int) -> Bool {
  opaque

  (left, front, bottom) = (
    block.x * block_side + corner % 2 * side,
    block.y * block_side + corner / 2 % 2 * side,
    block.z * block_side + corner / 4 * side,
  )
  every x in left..left + side {
    every y in front..front + side {
      every z in bottom..bottom + side { not surface.starts_at(field, x, y, z) }
    }
  }
}

pub spec fn covers_corner(pieces: [Box<Piece>], field: Field, block: Point, corner: Int) -> Bool {
  is_bare(field, block, corner) or any each in pieces { is_at_corner(each.value.at, block, corner) }
}

pub proof fn covers_each_start(
  pieces: [Box<Piece>],
  field: Field,
  block: Point,
  x: Int,
  y: Int,
  z: Int,
) {
  require covers(pieces, field, block),
    block.has_point(block_side, x, y, z),
    surface.starts_at(field, x, y, z)
  claim any each in pieces { each.value.at.has_point(side, x, y, z) }
}

proof fn uncut_block_is_bare(around: Halo, field: Field, block: Point, corner: Int) {
  require around.shows(field, block), 0 <= corner < 8, every row in around.cut_cubes { row == 0 }
  claim is_bare(field, block, corner)

  prove every x in block.x * block_side..(block.x + 1) * block_side {
    every y in block.y * block_side..(block.y + 1) * block_side {
      every z in block.z * block_side..(block.z + 1) * block_side {
        not surface.starts_at(field, x, y, z)
      }
    }
  } by {
    no_cubes_start_nothing(around, field, block, x, y, z)
  }
}

proof fn empty_piece_is_bare(piece: Piece, field: Field, block: Point, corner: Int) {
  require piece.has_edges_of(field),
    piece.has_cubes_of(field),
    is_at_corner(piece.at, block, corner),
    0 <= corner < 8
  claim piece.vertex_count > 0 or not piece.cubes.is_empty() or is_bare(field, block, corner)

  if piece.vertex_count == 0 and piece.cubes.is_empty() {
    prove every x in piece.at.x * side..(piece.at.x + 1) * side {
      every y in piece.at.y * side..(piece.at.y + 1) * side {
        every z in piece.at.z * side..(piece.at.z + 1) * side {
          not surface.starts_at(field, x, y, z)
        }
      }
    } by {
      empty_piece_starts_nothing(piece, field, x, y, z)
    }
  }
}

proof fn no_cubes_start_nothing(around: Halo, field: Field, block: Point, x: Int, y: Int, z: Int) {
  require around.shows(field, block), every row in around.cut_cubes { row == 0 }
  require block.has_point(block_side, x, y, z)
  claim not surface.starts_at(field, x, y, z)

  prove not surface.any_corner(
    x - block.x * block_side - 1,
    y - block.y * block_side - 1,
    z - block.z * block_side - 1,
    (i, j, k) => halo.holds(around.cut_cubes, i, j, k),
  )
}

// The number that a piece has for the edge of the grid that starts at x, y and z.
pub spec fn edge_number(x: Int, y: Int, z: Int, direction: Int) -> Int {
  direction + 8 * (x.floor_mod(side) + side * (y.floor_mod(side) + side * z.floor_mod(side)))
}

proof fn empty_piece_starts_nothing(piece: Piece, field: Field, x: Int, y: Int, z: Int) {
  require piece.has_edges_of(field), piece.has_cubes_of(field), piece.at.has_point(side, x, y, z)
  claim if piece.vertex_count == 0 and piece.cubes.is_empty() {
    not surface.starts_at(field, x, y, z)
  }

  if piece.vertex_count == 0 and piece.cubes.is_empty() {
    prove every direction in 0..8 { not surface.has_vertex(field, x, y, z, direction) } by {
      ranks_rise(piece, edge_number(x, y, z, direction), edge_count)
    }

    has_the_grids_cube(piece, field, x, y, z)
  }
}

pub proof fn has_the_grids_cube(piece: Piece, field: Field, x: Int, y: Int, z: Int) {
  require piece.has_cubes_of(field), piece.at.has_point(side, x, y, z)
  claim if surface.is_cut(field, x, y, z) {
    any cube in piece.cubes { cube.number() == edge_number(x, y, z, 0) / 8 }
  }
}

// True if the halo doesn't know the cube that's one step from this one.
spec fn is_open(around: Halo, first: Point, cube: CutCube, toward: Point) -> Bool {
  not halo.bit(
    around.known_cubes,
    row_of(first, cube.y + toward.y, cube.z + toward.z),
    first.x + cube.x + toward.x,
  )
}

spec fn lists_rim(
  rim: [(CutCube, Triangle)],
  cubes: [CutCube],
  around: Halo,
  first: Point,
) -> Bool {
  opaque

  is_rim(rim, cubes, (cube, toward) => is_open(around, first, cube, toward))
}

// True if the rim has gained just the open ones among these seams of a cube.
spec fn adds_seams(
  before: [(CutCube, Triangle)],
  after: [(CutCube, Triangle)],
  around: Halo,
  first: Point,
  cube: CutCube,
  seams: [Seam],
) -> Bool {
  (every entry in before { after.has(entry) })
    and (every seam in seams {
      not is_open(around, first, cube, seam.toward) or after.has((cube, seam.triangle))
    })
    and every entry in after {
      before.has(entry)
        or entry.0 == cube and any seam in seams {
          seam.triangle == entry.1 and is_open(around, first, cube, seam.toward)
        }
    }
}

proof fn enclosed_cube_has_no_rim(
  rim: [(CutCube, Triangle)],
  around: Halo,
  first: Point,
  cube: CutCube,
) {
  claim if around.is_enclosed(row_of(first, cube.y, cube.z), first.x + cube.x) {
    adds_seams(rim, rim, around, first, cube, cuts[cube.inside].seams)
  }
}

proof fn rim_has_one_more(
  before: [(CutCube, Triangle)],
  after: [(CutCube, Triangle)],
  cubes: [CutCube],
  cube: CutCube,
  around: Halo,
  first: Point,
) {
  require lists_rim(before, cubes, around, first),
    adds_seams(before, after, around, first, cube, cuts[cube.inside].seams)
  claim lists_rim(after, cubes + [cube], around, first)
}

proof fn has_the_grids_rim(piece: Piece, field: Field, block: Point, around: Halo, first: Point) {
  require around.shows(field, block),
    is_first(first),
    lists_rim(piece.rim, piece.cubes, around, first)
  require piece.at.x * side == block.x * block_side + first.x,
    piece.at.y * side == block.y * block_side + first.y,
    piece.at.z * side == block.z * block_side + first.z
  claim piece.has_rim_of(field)

  prove every cube in piece.cubes {
    every seam in cuts[cube.inside].seams {
      is_open(around, first, cube, seam.toward) != surface.is_known(
        field,
        piece.at.x * side + cube.x + seam.toward.x,
        piece.at.y * side + cube.y + seam.toward.y,
        piece.at.z * side + cube.z + seam.toward.z,
      )
    }
  } by {
    tetrahedra.seams_lead_to_neighbors(cube.inside, seam)
  }
}
