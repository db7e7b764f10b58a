// Lemmas about the ranks of a PointSet's points, and about a PointIndex.
part of grid

proof fn rank_in_word(points: PointSet, word: Word, bits: u64, count: Int) {
  require 0 <= count <= 64, every k in 0..64 { has_bit(bits, k) == points.contains(64 * word + k) }
  claim points.rank(64 * word + count) == points.rank(64 * word) + count_ones(bits, count)

  if count > 0 { rank_in_word(points, word, bits, count - 1) }
}

// The step of a loop over a word's points. `bits` has those from `start` on, and none before `end`.
pub proof fn skips_no_point(points: PointSet, word: Word, bits: u64, start: Int, end: Int) {
  require 0 <= start <= end <= 64, every k in start..end { not has_bit(bits, k) }
  require every k in start..64 { has_bit(bits, k) == points.contains(64 * word + k) }
  decreases end
  claim points.rank(64 * word + end) == points.rank(64 * word + start)
  claim every index in 64 * word + start..64 * word + end { not points.contains(index) }

  if start < end { skips_no_point(points, word, bits, start, end - 1) }
}

pub proof fn ranks_rise(points: PointSet, index: Int, later: Int) {
  require 0 <= index < later
  decreases later
  claim points.rank(index) + Int(points.contains(index)) <= points.rank(later)

  if index + 1 < later { ranks_rise(points, index, later - 1) }
}

spec fn key_of(x: Int, y: Int, z: Int) -> Int { (x * (4 * reach) + y) * (4 * reach) + z }

pub proof fn finds_no_other_point(index: PointIndex, points: [Point], x: Int, y: Int, z: Int) {
  require index.is_of(points), x.abs() < 2 * reach, y.abs() < 2 * reach, z.abs() < 2 * reach
  claim if index.place_of(x, y, z) is some(k) {
    k < points.size and points[k].x == x and points[k].y == y and points[k].z == z
  }
}
