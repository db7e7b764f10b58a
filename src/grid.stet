// The grid of points that the field is sampled at, and the blocks that it's divided into.
//
// The grid's origin and axes are those of the scans' poses, so no scan has a say in where it lies.
part proofs/grid

import masks
import vectors { Vec3, vec3 }

// The gap between neighboring points, in millimeters.
pub type Voxel = F64 where 0.001 <= it <= 1000.0, "has to be from 0.001 to 1000"

// How far the grid goes from the origin along each axis, in voxels. Much farther out, the 32-bit
// floats of a mesh file could no longer tell two neighboring vertices apart.
pub const reach = 32_000

// A block is a cube of points. Whatever it stores for each, x changes fastest and z slowest.
pub const block_side = 16
pub const block_volume = block_side * block_side * block_side
pub type Index = Int where 0 <= it < block_volume

// Whole coordinates, which count voxels, blocks or steps.
pub data Point { x: Int, y: Int, z: Int }

Point is Ordered

pub inline fn point(x: Int, y: Int, z: Int) -> Point { Point { x, y, z } }

pub inline fn Point.plus(self, other: Point) -> Point {
  point(@x + other.x, @y + other.y, @z + other.z)
}

pub inline fn Point.times(self, factor: Int) -> Point {
  point(@x * factor, @y * factor, @z * factor)
}

pub inline fn Point.is_within(self, limit: Size) -> Bool {
  -limit <= @x <= limit and -limit <= @y <= limit and -limit <= @z <= limit
}

// Returns which cube of this side the point is in, and its position there.
pub inline fn Point.divide(self, side: Int) -> (Point, Point) {
  cube = point(@x.floor_div(side), @y.floor_div(side), @z.floor_div(side))
  (cube, @plus(cube.times(-side)))
}

// True if this counts cubes of that side, and the grid's point at x, y and z is in the cube.
pub spec fn Point.has_point(self, side: Int, x: Int, y: Int, z: Int) -> Bool {
  0 <= x - @x * side < side and 0 <= y - @y * side < side and 0 <= z - @z * side < side
}

// This takes in far more than any scan may reach.
pub spec fn is_near_grid(x: Int, y: Int, z: Int) -> Bool {
  x.abs() <= 10 * reach and y.abs() <= 10 * reach and z.abs() <= 10 * reach
}

// Returns a number that sorts as the points do, for those that are anywhere near the grid.
pub inline fn Point.key(self) -> Int { (@x * (4 * reach) + @y) * (4 * reach) + @z }

// Finds where a point is in a list.
pub type PointIndex { indexes: Map<Int, Size> }

pub spec fn PointIndex.place_of(self, x: Int, y: Int, z: Int) -> Size? {
  @indexes.get(key_of(x, y, z))
}

// True if it finds each of these points at its own place, and no other point near the grid.
pub spec fn PointIndex.is_of(self, points: [Point]) -> Bool {
  opaque

  (every k, at in points {
    at.is_within(reach) and @place_of(at.x, at.y, at.z) == some(k)
  })
    and every key, k in @indexes {
      k < points.size and key_of(points[k].x, points[k].y, points[k].z) == key
    }
}

pub fn PointIndex.new(points: [Point]) -> PointIndex {
  claim result.is_of(points)

  var indexes = Map<Int, Size>()
  for index, at in points {
    if not at.is_within(reach) { panic("blocks and pieces are within the grid's reach") }
    if indexes.get_or_insert(at.key(), index) != index { panic("no block or piece is made twice") }
  }

  PointIndex { indexes }
}

pub inline fn PointIndex.find(self, at: Point) -> Size? {
  claim result == @place_of(at.x, at.y, at.z)

  @indexes.get(at.key())
}

pub inline fn Point.to_vector(self) -> Vec3<F64> { vec3(F64(@x), F64(@y), F64(@z)) }

// Returns where a point's value is stored, from its position inside its block.
pub inline fn index_in_block(x: Int, y: Int, z: Int) -> Int {
  x + block_side * (y + block_side * z)
}

pub inline fn position_in_block(index: Int) -> Point {
  require 0 <= index < block_volume
  claim index_in_block(result.x, result.y, result.z) == index

  point(index % block_side, index / block_side % block_side, index / (block_side * block_side))
}

// Some of a block's points, as a row of bits for each y and z. Four rows make a word.
pub data PointSet { rows: [u16; block_side * block_side] = [0; block_side * block_side] }

// True if the set has this point of the grid, supposing that it's in the set's block.
pub spec fn PointSet.holds(self, x: Int, y: Int, z: Int) -> Bool {
  has_bit(
    @rows[z.floor_mod(block_side) * block_side + y.floor_mod(block_side)],
    x.floor_mod(block_side),
  )
}

pub const word_count = block_volume / 64
pub type Word = Int where 0 <= it < word_count

pub spec fn PointSet.contains(self, index: Int) -> Bool {
  0 <= index < block_volume and has_bit(@rows[index / 16], index % 16)
}

// How many of its points come before this index.
pub spec fn PointSet.rank(self, index: Int) -> Int {
  decreases index
  claim 0 <= result <= max(index, 0)

  if index <= 0 { 0 } else { @rank(index - 1) + Int(@contains(index - 1)) }
}

pub inline fn PointSet.word(self, word: Word) -> u64 {
  claim every k in 0..64 { has_bit(result, k) == @contains(64 * word + k) }

  u64(@rows[4 * word])
    | (u64(@rows[4 * word + 1]) << 16)
    | (u64(@rows[4 * word + 2]) << 32)
    | (u64(@rows[4 * word + 3]) << 48)
}

pub inline fn PointSet.set_word(edit self, word: Word, bits: u64) {
  claim every index in 0..block_volume {
    @contains(index)
      == if index / 64 == word { has_bit(bits, index % 64) } else { (old self).contains(index) }
  }

  for k in 0..4 { @rows[4 * word + k] = u16.wrap(bits >> (16 * k)) }
}

pub inline fn PointSet.has(self, index: Index) -> Bool {
  (@rows[index / 16] >> (index % 16)) & 1 == 1
}

pub inline fn PointSet.add(edit self, index: Index) { @rows[index / 16] |= u16(1) << (index % 16) }

pub inline fn PointSet.plus(self, other: PointSet) -> PointSet {
  claim every index in 0..block_volume {
    result.contains(index) == (@contains(index) or other.contains(index))
  }

  var either = PointSet {}
  for row in 0..@rows.size { either.rows[row] = @rows[row] | other.rows[row] }
  either
}

pub inline fn PointSet.within(self, other: PointSet) -> PointSet {
  claim every index in 0..block_volume {
    result.contains(index) == (@contains(index) and other.contains(index))
  }

  var both = PointSet {}
  for row in 0..@rows.size { both.rows[row] = @rows[row] & other.rows[row] }
  both
}

pub inline fn PointSet.without(self, other: PointSet) -> PointSet {
  claim every index in 0..block_volume {
    result.contains(index) == (@contains(index) and not other.contains(index))
  }

  var rest = PointSet {}
  for row in 0..@rows.size { rest.rows[row] = @rows[row] & ~other.rows[row] }
  rest
}

pub inline fn PointSet.has_all(self, other: PointSet) -> Bool {
  claim result == every row in 0..@rows.size { other.rows[row] & ~@rows[row] == 0 }

  var missing = u16(0)
  for row in 0..@rows.size { missing |= other.rows[row] & ~@rows[row] }
  missing == 0
}

pub inline fn PointSet.count(self) -> Size {
  claim result == @rank(block_volume)

  var count = 0
  for word in 0..word_count {
    invariant count == @rank(64 * word)

    proof rank_in_word(self, word, @word(word), 64)
    count += @word(word).count_ones()
  }

  count
}

// Writes each index at its rank.
pub inline fn PointSet.list(self, edit indexes: [u16]) {
  claim every index in 0..block_volume {
    if @contains(index) {
      @rank(index) < indexes.size and indexes[@rank(index)] == index
    }
  }

  var count = 0
  for word in 0..word_count {
    invariant count == @rank(64 * word)

    var bits = @word(word)
    spec var done = 0
    while bits != 0 {
      invariant 0 <= done <= 64 and count == @rank(64 * word + done)
      invariant every index in 0..64 * word + done {
        if @contains(index) {
          @rank(index) < count <= indexes.size and indexes[@rank(index)] == index
        }
      }

      bit = masks.first_set_bit(bits)
      proof skips_no_point(self, word, bits, done, bit)
      indexes[count] = u16(64 * word + bit)
      (bits, count) = (masks.clear_first_set_bit(bits), count + 1)
      spec done = bit + 1
    }

    proof skips_no_point(self, word, bits, done, 64)
  }
}

// Calls `visit` with each index, in order, and how many came before it.
pub inline fn PointSet.each_ranked(self, visit: fn(Index, Size)) {
  var rank = 0
  for word in 0..word_count {
    var bits = @word(word)
    while bits != 0 {
      visit(64 * word + bits.trailing_zeros(), rank)
      (bits, rank) = (bits & (bits - 1), rank + 1)
    }
  }
}

// Returns the points whose rank passes a test, with no branch on its answer.
pub inline fn PointSet.filter_by_rank(self, is_kept: fn(Size) -> Bool) -> PointSet {
  var kept = PointSet {}, rank = 0
  for word in 0..word_count {
    var bits = @word(word), found = u64(0)
    while bits != 0 {
      rest = masks.clear_first_set_bit(bits)
      found |= (bits ^ rest) * u64(Int(is_kept(rank)))
      (bits, rank) = (rest, rank + 1)
    }

    kept.set_word(word, found)
  }

  kept
}

// A PointSet that takes no room while it's empty, for a list with one for each block.
pub type SparseSet { stored: Box<PointSet>? = none }

pub inline fn SparseSet.empty() -> SparseSet { SparseSet {} }

pub inline fn SparseSet.of(points: PointSet) -> SparseSet {
  claim result.points() == points

  SparseSet { stored: if points == no_points { none } else { Box.of(points) } }
}

pub inline fn SparseSet.is_empty(self) -> Bool { @stored is none }

const no_points = PointSet {}

pub inline fn SparseSet.points(self) -> read PointSet {
  if @stored is some(points) { points.value } else { no_points }
}

pub fn SparseSet.add_all(edit self, points: PointSet) {
  if edit @stored is some(mine) {
    mine.value = mine.value.plus(points)
  } else {
    self = SparseSet.of(points)
  }
}

// Calls `visit` with each point of a box, including `low` and `high`.
pub inline fn each_point(low: Point, high: Point, visit: fn(Point)) {
  for z in low.z..=high.z {
    for y in low.y..=high.y {
      for x in low.x..=high.x { visit(point(x, y, z)) }
    }
  }
}
