// The terms and lemmas for the proofs in piece.stet.
part of piece

spec fn is_first(first: Point) -> Bool {
  0 <= first.x <= side and 0 <= first.y <= side and 0 <= first.z <= side
}

spec fn row_of(first: Point, y: Int, z: Int) -> Int {
  (first.z + z + 1) * halo.layer + first.y + y + 1
}

spec fn is_edge_row(row: EdgeRow, around: Halo, first: Point, y: Int, z: Int) -> Bool {
  every x in 0..side {
    every direction in 0..8 {
      has_bit(row, 8 * x + direction)
        == (direction > 0 and around.has_vertex(row_of(first, y, z), first.x + x, direction))
    }
  }
}

// True if the word has the starts of the edges whose directions are below `count`.
spec fn has_starts(word: u64, around: Halo, first: Point, y: Int, z: Int, count: Int) -> Bool {
  every direction in 0..8 {
    every x in 0..side {
      has_bit(word, 8 * direction + x)
        == (0 < direction < count
          and around.has_vertex(row_of(first, y, z), first.x + x, direction))
    }
  }
}

spec fn is_cut(around: Halo, first: Point, number: Int) -> Bool {
  opaque

  halo.bit(
    around.cut_cubes,
    row_of(first, number / side % side, number / (side * side)),
    first.x + number % side,
  )
}

// True if these are the halo's cut cubes whose numbers in the piece are below `end`, in order.
spec fn lists_cubes(cubes: [CutCube], around: Halo, first: Point, end: Int) -> Bool {
  is_rising(cubes)
    and (every cube in cubes {
      cube.number() < end
        and is_cut(around, first, cube.number())
        and around.has_inside_corners(row_of(first, cube.y, cube.z), first.x + cube.x, cube.inside)
    })
    and every number in 0..end {
      if is_cut(around, first, number) {
        any cube in cubes { cube.number() == number }
      }
    }
}

proof fn lists_one_more(cubes: [CutCube], cube: CutCube, around: Halo, first: Point, end: Int) {
  require lists_cubes(cubes, around, first, end),
    end <= cube.number(),
    is_cut(around, first, cube.number())
  require around.has_inside_corners(row_of(first, cube.y, cube.z), first.x + cube.x, cube.inside)
  require every number in end..cube.number() { not is_cut(around, first, number) }
  claim lists_cubes(cubes + [cube], around, first, cube.number() + 1)
}

proof fn rank_step(piece: Piece, edge: Int) {
  require 0 <= edge < edge_count
  claim piece.rank(edge + 1) == piece.rank(edge) + Int(piece.has_edge(edge))
}
