// The grid of points that the field is sampled at, and the blocks that it's divided into.
//
// The grid's origin and axes are those of the scans' poses, so no scan has a say in where it lies.
import vectors { Vec3, vec3 }

// The gap between neighboring points, in millimeters.
pub type Voxel = F64 where 0.001 <= it <= 1000.0, "has to be from 0.001 to 1000"

// How far the grid goes from the origin along each axis, in voxels. Much farther out, the 32-bit
// floats of a mesh file could no longer tell two neighboring vertices apart.
pub const reach = 32_000

// A block is a cube of points. Whatever it stores for each, x changes fastest and z slowest.
pub const block_side = 8
pub const block_volume = block_side * block_side * block_side

// Whole coordinates, which count voxels, blocks or steps.
pub data Point { x: Int, y: Int, z: Int }

Point is Ordered

pub inline fn point(x: Int, y: Int, z: Int) -> Point { Point { x, y, z } }

pub inline fn Point.plus(self, other: Point) -> Point {
  point(@x + other.x, @y + other.y, @z + other.z)
}

pub inline fn Point.times(self, factor: Int) -> Point {
  point(@x * factor, @y * factor, @z * factor)
}

pub inline fn Point.to_vector(self) -> Vec3<F64> { vec3(F64(@x), F64(@y), F64(@z)) }

// Returns where a point's value is stored, from its position inside its block.
pub inline fn index_in_block(x: Int, y: Int, z: Int) -> Int {
  x + block_side * (y + block_side * z)
}

pub inline fn position_in_block(index: Int) -> Point {
  require 0 <= index < block_volume
  claim index_in_block(result.x, result.y, result.z) == index

  point(index % block_side, index / block_side % block_side, index / (block_side * block_side))
}

// Some of a block's points, with a bit for each index.
pub data PointSet { words: [u64; block_volume / 64] = [0; block_volume / 64] }

pub inline fn PointSet.add(edit self, index: Int) { @words[index / 64] |= u64(1) << (index % 64) }

pub inline fn PointSet.count(self) -> Size { @words.sum(word => word.count_ones()) }

// Calls `visit` with each index, in order.
pub inline fn PointSet.each(self, visit: fn(Int)) {
  for word in 0..@words.size {
    var bits = @words[word]
    while bits != 0 {
      visit(64 * word + bits.trailing_zeros())
      bits &= bits - 1
    }
  }
}

// Calls `visit` with each point of a box, including `low` and `high`.
pub inline fn each_point(low: Point, high: Point, visit: fn(Point)) {
  for z in low.z..=high.z {
    for y in low.y..=high.y {
      for x in low.x..=high.x { visit(point(x, y, z)) }
    }
  }
}
