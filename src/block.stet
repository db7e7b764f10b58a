// What the field stores for one block: which side of the surface each point is on, and the samples
// of the points that were measured.
import masks
import ./grid { Index, Point, PointSet, block_side, block_volume, word_count }
import ./tally { Sample, unknown }
import ./tetrahedra { is_inside }

// A point that's in neither set is unknown. One that wasn't measured may be unknown too, but then
// no cube with it as a corner has a vertex.
pub data Sides { inside: PointSet = PointSet {}, outside: PointSet = PointSet {} }

pub inline fn Sides.within(self, points: PointSet) -> Sides {
  Sides { inside: @inside.within(points), outside: @outside.within(points) }
}

// True if a point's sides are those of this sample.
pub spec fn Sides.agree(self, index: Int, sample: Int) -> Bool {
  @inside.contains(index) == (sample < 0)
    and @outside.contains(index) == (sample >= 0 and sample != unknown)
}

// True if the first `count` indexes have their new samples' sides, and the rest are as they were.
pub spec fn Sides.follow(
  self,
  before: Sides,
  points: PointSet,
  samples: [Sample],
  count: Int,
) -> Bool {
  every index in 0..block_volume {
    if index < count and points.contains(index) {
      samples.get(points.rank(index)) is some(sample) and @agree(index, sample)
    } else {
      @inside.contains(index) == before.inside.contains(index)
        and @outside.contains(index) == before.outside.contains(index)
    }
  }
}

type Contents {
  sides: Sides = Sides {},
  measured: PointSet = PointSet {},
  ranks: [u16; word_count] = [0; word_count],  // How many points were measured before each word.
  samples: List<Sample> = [],
}

// Most blocks near the surface are all on one side of it, so they share these.
const every_point = PointSet { rows: [0xffff; block_side * block_side] }
const all_unknown = Contents {}
const all_inside = Contents { sides: Sides { inside: every_point } }
const all_outside = Contents { sides: Sides { outside: every_point } }

type Storage = unknown | inside | outside | own(Box<Contents>)

// `at` counts blocks, so the block's first point is at 16 times that.
pub type Block { pub readonly at: Point, storage: Storage = :unknown }

pub spec fn Block.is_unmeasured(self) -> Bool {
  every index in 0..block_volume { not @measured().contains(index) }
}

pub fn Block.unknown(at: Point) -> Block {
  claim result.at == at and result.is_unmeasured()

  Block { at }
}

pub fn Block.new(at: Point, sides: Sides) -> Block {
  claim result.at == at and result.is_unmeasured()

  if sides == all_inside.sides { return Block { at, storage: :inside } }
  if sides == all_outside.sides { return Block { at, storage: :outside } }
  Block { at, storage: :own(Box.of(Contents { sides })) }
}

inline fn Block.contents(self) -> read Contents {
  match @storage {
    :unknown => all_unknown
    :inside => all_inside
    :outside => all_outside
    :own(contents) => contents.value
  }
}

pub inline fn Block.sides(self) -> read Sides { @contents().sides }
pub inline fn Block.measured(self) -> read PointSet { @contents().measured }

// Adds the samples of some points that haven't been measured yet, and sets their sides.
pub fn Block.record(edit self, points: PointSet, samples: [Sample]) {
  proved require samples.size == points.rank(block_volume)
  claim @at == old @at and @sides().follow((old self).sides(), points, samples, block_volume)
  claim every index in 0..block_volume {
    @measured().contains(index) == ((old self).measured().contains(index) or points.contains(index))
  }

  if samples.is_empty() {
    prove every index in 0..block_volume { not points.contains(index) } by {
      grid.ranks_rise(points, index, block_volume)
    }

    return
  }

  if @storage is not :own(_) { @storage = :own(Box.of(copy @contents())) }
  if edit @storage is :own(contents) {
    contents.value.set_sides(points, samples)
    contents.value.merge(points, samples)
  }
}

// True if these points have become unknown, and nothing else has changed.
pub spec fn Block.has_forgotten(self, before: Block, points: PointSet) -> Bool {
  @at == before.at
    and identical(@contents(), Contents { ..before.contents(), sides: @sides() })
    and every index in 0..block_volume {
      is_kept = not points.contains(index)
      @sides().inside.contains(index) == (is_kept and before.sides().inside.contains(index))
        and @sides().outside.contains(index) == (is_kept and before.sides().outside.contains(index))
    }
}

// Makes some points unknown.
pub fn Block.forget(edit self, points: PointSet) {
  claim @has_forgotten(old self, points)

  if @storage is not :own(_) { @storage = :own(Box.of(copy @contents())) }
  if edit @storage is :own(contents) {
    edit sides = contents.value.sides
    sides = Sides { inside: sides.inside.without(points), outside: sides.outside.without(points) }
  }
}

fn Contents.set_sides(edit self, points: PointSet, samples: [Sample]) {
  claim @sides.follow(old @sides, points, samples, block_volume) and @measured == old @measured

  var count = 0
  for word in 0..word_count {
    invariant count == points.rank(64 * word)
      and @sides.follow(old @sides, points, samples, 64 * word)

    (inside, known) = sides_in_word(points, word, samples, edit count)
    added = points.word(word)
    @sides.inside.set_word(word, (@sides.inside.word(word) & ~added) | inside)
    @sides.outside.set_word(word, (@sides.outside.word(word) & ~added) | (known & ~inside))
  }
}

// Returns which of one word's points are inside, and which are known. `count` is their first rank.
inline fn sides_in_word(
  points: PointSet,
  word: grid.Word,
  samples: [Sample],
  edit count: Int,
) -> (u64, u64) {
  proved require count == points.rank(64 * word)
  claim count == points.rank(64 * word + 64)
    and are_sides(result.0, result.1, points, word, samples, 64)

  var bits = points.word(word), inside = u64(0), known = u64(0)
  spec var done = 0
  while bits != 0 {
    invariant 0 <= done <= 64 and count == points.rank(64 * word + done)

    invariant are_sides(inside, known, points, word, samples, done)

    spec bit = masks.first_set_bit(bits)
    proof grid.skips_no_point(points, word, bits, done, bit)
    inside = with_lowest(inside, bits, is_inside(samples[count]))
    known = with_lowest(known, bits, samples[count] != unknown)
    (bits, count) = (masks.clear_first_set_bit(bits), count + 1)
    spec done = bit + 1
  }

  proof grid.skips_no_point(points, word, bits, done, 64)
  (inside, known)
}

spec fn are_sides(
  inside: u64,
  known: u64,
  points: PointSet,
  word: Int,
  samples: [Sample],
  count: Int,
) -> Bool {
  every k in 0..64 {
    if k < count and points.contains(64 * word + k) {
      samples.get(points.rank(64 * word + k)) is some(sample)
        and has_bit(inside, k) == (sample < 0)
        and has_bit(known, k) == (sample != unknown)
    } else {
      not has_bit(inside, k) and not has_bit(known, k)
    }
  }
}

// Adds the lowest of `bits` to a word if `is_set`, with no branch.
inline fn with_lowest(word: u64, bits: u64, is_set: Bool) -> u64 {
  require bits != 0
  claim every k in 0..64 {
    has_bit(result, k) == (has_bit(word, k) or is_set and k == masks.first_set_bit(bits))
  }

  word | ((bits ^ masks.clear_first_set_bit(bits)) * u64(Int(is_set)))
}

fn Contents.merge(edit self, points: PointSet, samples: [Sample]) {
  claim @sides == old @sides and @measured == (old @measured).plus(points)

  if @samples.is_empty() {
    @samples = copy samples
  } else {
    var by_index = [unknown; block_volume]
    @measured.each_ranked((index, rank) => { by_index[index] = @samples[rank] })
    points.each_ranked((index, rank) => { by_index[index] = samples[rank] })
    var merged = List.filled(@samples.size + samples.size, unknown)
    @measured.plus(points).each_ranked((index, rank) => { merged[rank] = by_index[index] })
    @samples = merged
  }

  @measured = @measured.plus(points)
  for word in 1..word_count {
    @ranks[word] = @ranks[word - 1] + u16(@measured.word(word - 1).count_ones())
  }
}

// Returns how many of the points before this one were measured.
inline fn Contents.rank(self, index: Index) -> Size {
  @ranks[index / 64] + (@measured.word(index / 64) & ((u64(1) << (index % 64)) - 1)).count_ones()
}

// A block with none has no corner of a cut cube, so it can be left out.
pub fn Block.has_known_sample(self) -> Bool { @contents().samples.any(sample => sample != unknown) }

pub fn Block.sample(self, index: Index) -> Sample {
  if not @measured().has(index) { panic("a cut cube's corners have been measured") }
  @contents().samples[@contents().rank(index)]
}

// Calls `visit` with the position and the sample of each measured point from `low` up to `high`.
pub inline fn Block.each_sample(self, low: Point, high: Point, visit: fn(Point, Sample)) {
  contents = @contents()
  columns = u16((1 << min(high.x, block_side)) - (1 << max(low.x, 0)))
  for z in max(low.z, 0)..min(high.z, block_side) {
    for y in max(low.y, 0)..min(high.y, block_side) {
      var bits = contents.measured.rows[z * block_side + y] & columns
      if bits == 0 { continue }

      var rank = contents.rank(grid.index_in_block(bits.trailing_zeros(), y, z))
      while bits != 0 {
        visit(grid.point(bits.trailing_zeros(), y, z), contents.samples[rank])
        (bits, rank) = (bits & (bits - 1), rank + 1)
      }
    }
  }
}
