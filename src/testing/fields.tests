// Fields that are made from samples, with no scans.
import random
import ../block { Block }
import ../field { Field }
import ../grid { Point, PointSet, block_side, point }
import ../tally { Sample }

// Returns a field with the points from `low` to `high`, whose samples come from a function.
pub fn field_of(low: Point, high: Point, sample_at: fn(Point) -> Sample) -> Field {
  var samples = Map<Point, Sample>()
  grid.each_point(low, high, at => { samples[at] = sample_at(at) })
  field_from(samples)
}

// Random samples around the corner where eight blocks meet, with exact zeros and unknown points
// among them. They make a far more tangled surface than scans would. `spread` is how many points
// they reach from that corner, which is the first point of the block `center`.
pub fn tangle(seed: u64, spread: Int, center: Point = point(0, 0, 0)) -> Map<Point, Sample> {
  var rng = random.new(seed), samples = Map<Point, Sample>()
  unknown_share = F64(rng.below(4)) * 0.04
  values: [Sample; 8] = [-768, -200, -37, -1, 0, 1, 90, 768]
  grid.each_point(point(-spread, -spread, -spread), point(spread, spread, spread), at => {
    if not rng.chance(unknown_share) {
      samples[center.times(block_side).plus(at)] = values[rng.below(values.size)]
    }
  })

  samples
}

pub fn field_from(samples: Map<Point, Sample>) -> Field {
  var by_block = Map<Point, List<(Int, Sample)>>()
  for at, sample in samples {
    (owner, Point { x, y, z }) = at.divide(block_side)
    by_block.get_or_insert(owner, []).push((grid.index_in_block(x, y, z), sample))
  }

  Field.new(by_block.map((at, found) => {
    var block = Block.unknown(at), points = PointSet {}
    for (index, _) in found { points.add(index) }
    block.record(points, found.sorted().map(((_, sample)) => sample))
    block
  }))
}
