// What the field stores for one block: which side of the surface each point is on, and the samples
// of the points that were measured.
import ./grid { Point, PointSet, word_count }
import ./tally { Sample, unknown }
import ./tetrahedra { is_inside }

// A point that's in neither set is unknown. One that wasn't measured may be unknown too, but then
// no cube with it as a corner has a vertex.
pub data Sides { inside: PointSet = PointSet {}, outside: PointSet = PointSet {} }

// `at` counts blocks, so the block's first point is at 16 times that.
pub type Block {
  pub readonly at: Point,
  pub readonly sides: Sides = Sides {},
  pub readonly measured: PointSet = PointSet {},
  ranks: [u16; word_count] = [0; word_count],  // How many points were measured before each word.
  samples: List<Sample> = [],
}

pub fn Block.new(at: Point, sides: Sides = Sides {}) -> Block { Block { at, sides } }

// Adds the samples of some points that haven't been measured yet, and sets their sides.
pub fn Block.record(edit self, points: PointSet, samples: [Sample]) {
  var merged = List.filled(@samples.size + samples.size, unknown), old_count = 0, new_count = 0
  for word in 0..word_count {
    @ranks[word] = u16(old_count + new_count)
    (earlier, added) = (@measured.word(word), points.word(word))
    var bits = earlier | added, inside = u64(0), known = u64(0)
    while bits != 0 {
      bit = bits ^ (bits & (bits - 1))
      if added & bit != 0 {
        sample = samples[new_count]
        merged[old_count + new_count] = sample
        inside |= bit * u64(Int(is_inside(sample)))
        known |= bit * u64(Int(sample != unknown))
        new_count += 1
      } else {
        merged[old_count + new_count] = @samples[old_count]
        old_count += 1
      }

      bits ^= bit
    }

    @measured.set_word(word, earlier | added)
    @sides.inside.set_word(word, (@sides.inside.word(word) & ~added) | inside)
    @sides.outside.set_word(word, (@sides.outside.word(word) & ~added) | (known & ~inside))
  }

  @samples = merged
}

// A block with none has no corner of a cut cube, so it can be left out.
pub fn Block.has_known_sample(self) -> Bool { @samples.any(sample => sample != unknown) }

pub inline fn Block.sample(self, index: grid.Index) -> Sample {
  if not @measured.has(index) { panic("a cut cube's corners have been measured") }
  @samples[@rank(index)]
}

// Calls `visit` with the x and the sample of each measured point of a row that's among `columns`,
// which have to be next to each other.
pub inline fn Block.each_in_row(self, y: Int, z: Int, columns: u16, visit: fn(Int, Sample)) {
  var bits = @measured.rows[z * grid.block_side + y] & columns
  if bits == 0 { return }

  var rank = @rank(grid.index_in_block(bits.trailing_zeros(), y, z))
  while bits != 0 {
    visit(bits.trailing_zeros(), @samples[rank])
    (bits, rank) = (bits & (bits - 1), rank + 1)
  }
}

// Returns how many of the points before this one were measured.
inline fn Block.rank(self, index: grid.Index) -> Size {
  @ranks[index / 64] + (@measured.word(index / 64) & ((u64(1) << (index % 64)) - 1)).count_ones()
}
