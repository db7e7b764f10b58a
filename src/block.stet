// What the field stores for one block: which side of the surface each point is on, and the samples
// of the points that were measured.
import ./grid { Index, Point, PointSet, block_side, word_count }
import ./tally { Sample, unknown }
import ./tetrahedra { is_inside }

// A point that's in neither set is unknown. One that wasn't measured may be unknown too, but then
// no cube with it as a corner has a vertex.
pub data Sides { inside: PointSet = PointSet {}, outside: PointSet = PointSet {} }

type Contents {
  sides: Sides = Sides {},
  measured: PointSet = PointSet {},
  ranks: [u16; word_count] = [0; word_count],  // How many points were measured before each word.
  samples: List<Sample> = [],
}

// Most blocks near the surface are all on one side of it, so they share these.
const every_point = PointSet { rows: [0xffff; block_side * block_side] }
const all_unknown = Contents {}
const all_inside = Contents { sides: Sides { inside: every_point } }
const all_outside = Contents { sides: Sides { outside: every_point } }

type Storage = unknown | inside | outside | own(Box<Contents>)

// `at` counts blocks, so the block's first point is at 16 times that.
pub type Block { pub readonly at: Point, storage: Storage = :unknown }

pub fn Block.unknown(at: Point) -> Block { Block { at } }

pub fn Block.new(at: Point, sides: Sides) -> Block {
  if sides == all_inside.sides { return Block { at, storage: :inside } }
  if sides == all_outside.sides { return Block { at, storage: :outside } }
  Block { at, storage: :own(Box.of(Contents { sides })) }
}

inline fn Block.contents(self) -> read Contents {
  match @storage {
    :unknown => all_unknown
    :inside => all_inside
    :outside => all_outside
    :own(contents) => contents.value
  }
}

pub inline fn Block.sides(self) -> read Sides { @contents().sides }
pub inline fn Block.measured(self) -> read PointSet { @contents().measured }

// Adds the samples of some points that haven't been measured yet, and sets their sides.
pub fn Block.record(edit self, points: PointSet, samples: [Sample]) {
  if samples.is_empty() { return }
  if @storage is not :own(_) { @storage = :own(Box.of(copy @contents())) }
  if edit @storage is :own(contents) {
    contents.value.set_sides(points, samples)
    contents.value.merge(points, samples)
  }
}

fn Contents.set_sides(edit self, points: PointSet, samples: [Sample]) {
  var count = 0
  for word in 0..word_count {
    added = points.word(word)
    var bits = added, inside = u64(0), known = u64(0)
    while bits != 0 {
      rest = bits & (bits - 1)
      inside |= (bits ^ rest) * u64(Int(is_inside(samples[count])))
      known |= (bits ^ rest) * u64(Int(samples[count] != unknown))
      (bits, count) = (rest, count + 1)
    }

    @sides.inside.set_word(word, (@sides.inside.word(word) & ~added) | inside)
    @sides.outside.set_word(word, (@sides.outside.word(word) & ~added) | (known & ~inside))
  }
}

fn Contents.merge(edit self, points: PointSet, samples: [Sample]) {
  if @samples.is_empty() {
    @samples = copy samples
  } else {
    var by_index = [unknown; grid.block_volume]
    @measured.each_ranked((index, rank) => { by_index[index] = @samples[rank] })
    points.each_ranked((index, rank) => { by_index[index] = samples[rank] })
    var merged = List.filled(@samples.size + samples.size, unknown)
    @measured.plus(points).each_ranked((index, rank) => { merged[rank] = by_index[index] })
    @samples = merged
  }

  @measured = @measured.plus(points)
  for word in 1..word_count {
    @ranks[word] = @ranks[word - 1] + u16(@measured.word(word - 1).count_ones())
  }
}

// Returns how many of the points before this one were measured.
inline fn Contents.rank(self, index: Index) -> Size {
  @ranks[index / 64] + (@measured.word(index / 64) & ((u64(1) << (index % 64)) - 1)).count_ones()
}

// A block with none has no corner of a cut cube, so it can be left out.
pub fn Block.has_known_sample(self) -> Bool { @contents().samples.any(sample => sample != unknown) }

pub fn Block.sample(self, index: Index) -> Sample {
  if not @measured().has(index) { panic("a cut cube's corners have been measured") }
  @contents().samples[@contents().rank(index)]
}

// Calls `visit` with the position and the sample of each measured point from `low` up to `high`.
pub inline fn Block.each_sample(self, low: Point, high: Point, visit: fn(Point, Sample)) {
  contents = @contents()
  columns = u16((1 << min(high.x, block_side)) - (1 << max(low.x, 0)))
  for z in max(low.z, 0)..min(high.z, block_side) {
    for y in max(low.y, 0)..min(high.y, block_side) {
      var bits = contents.measured.rows[z * block_side + y] & columns
      if bits == 0 { continue }

      var rank = contents.rank(grid.index_in_block(bits.trailing_zeros(), y, z))
      while bits != 0 {
        visit(grid.point(bits.trailing_zeros(), y, z), contents.samples[rank])
        (bits, rank) = (bits & (bits - 1), rank + 1)
      }
    }
  }
}
