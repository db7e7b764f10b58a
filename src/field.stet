// The signed distance field, of which only the blocks near the surface are stored.
part proofs/field

import parallel
import vectors { Vec3 }
import ./anchors
import ./block { Block }
import ./bounds { Bounds, everywhere }
import ./coverage { Cluster }
import ./gauge
import ./grid {
  Point, PointIndex, PointSet, SparseSet, block_side, block_volume, index_in_block, is_near_grid,
}
import ./halo
import ./slab
import ./tally { MinScans, Sample, steps_per_voxel, sums_of }
import ./view { View }

pub type Field { pub readonly blocks: List<Block>, indexes: PointIndex }
  claim @indexes.is_of(@blocks.map(block => block.at))

// A block, and the indexes of the views that may have readings for it.
data Visit { at: Point, visitors: List<u32> }

// How many of the scans have a reading for a point.
pub spec fn scans_that_saw(views: [View], at: Vec3<F32>) -> Int {
  views.count(view => gauge.reading_by(view, at).weight > 0)
}

// How many of them have it in the air, or less than a voxel behind their surface.
pub spec fn scans_that_saw_air(views: [View], at: Vec3<F32>) -> Int {
  views.count(view => {
    reading = gauge.reading_by(view, at)
    reading.weight > 0 and reading.distance > -steps_per_voxel
  })
}

// True if enough scans saw each of the block's points that was measured and has a side, and saw air
// at each one that's outside.
pub spec fn has_evidence(block: Block, views: [View], min_scans: Int) -> Bool {
  every index in 0..block_volume {
    at = gauge.position(block.at, index)
    is_outside = block.sides().outside.contains(index)
    if (is_outside or block.sides().inside.contains(index)) and block.measured().contains(index) {
      scans_that_saw(views, at) >= min_scans
        and (not is_outside or scans_that_saw_air(views, at) >= min_scans)
    }
  }
}

// Each thread fills whole blocks, from all the scans that come near them, so none needs a lock.
//
// The mesh depends only on the points beside the surface, and on which side the others are. So only
// those are measured, and any other point is left on the side that it would have if it's known.
pub fn fuse(views: [View], min_scans: MinScans, bounds: Bounds = everywhere) -> Field {
  claim every block in result.blocks { has_evidence(block, views, min_scans) }

  // These two have an item for each of the field's blocks, in the same order.
  var visits = find_visits(views, min_scans)
  var anchored = List.filled(visits.size, SparseSet.empty())

  // The rule in anchors.stet goes by a point's neighbors, so the bounds' border is measured too.
  var field = find_all_sides(views, edit visits, edit anchored, min_scans, bounds.with_border())
  field.measure_beside_surface(views, visits, edit anchored, min_scans)
  field.forget(field.unwanted_points(anchored, bounds))
  Field.new((take field.blocks).into_filtered(Block.has_known_sample))
}

// The first round measures just the points whose side is in doubt.
fn find_all_sides(
  views: [View],
  edit visits: [Visit],
  edit anchored: [SparseSet],
  min_scans: MinScans,
  bounds: Bounds,
) -> Field {
  claim every block in result.blocks { has_evidence(block, views, min_scans) }

  var blocks = visits.map(visit => Block.unknown(visit.at))
  parallel.each_index(blocks.size, k => {
    blocks[k] = find_sides(views, edit visits[k], edit anchored[k], min_scans, bounds)
  })

  Field.new(blocks)
}

fn find_sides(
  views: [View],
  edit visit: Visit,
  edit anchored: SparseSet,
  min_scans: MinScans,
  bounds: Bounds,
) -> Block {
  claim has_evidence(result, views, min_scans)

  wanted = bounds.points_in(visit.at)
  if wanted.count() == 0 { return Block.unknown(visit.at) }

  found = slab.find(views, visit.at, edit visit.visitors) else return Block.unknown(visit.at)
  if visit.visitors.size < min_scans { return Block.unknown(visit.at) }

  sides = found.sides().within(wanted)
  doubtful = sides.inside.within(sides.outside)
  var block = Block.new(visit.at, sides)
  measure(edit block, edit anchored, doubtful, views, visit.visitors, min_scans)
  block
}

// In the second round the blocks exchange borders, and measure the rest of the cut cubes' corners
// and of the points that are next to one on the other side.
fn Field.measure_beside_surface(
  edit self,
  views: [View],
  visits: [Visit],
  edit anchored: [SparseSet],
  min_scans: MinScans,
) {
  proved require every block in @blocks { has_evidence(block, views, min_scans) }
  claim every block in @blocks { has_evidence(block, views, min_scans) }

  unmeasured = parallel.map(@blocks, block => {
    around = halo.gather(self, block.at)
    SparseSet.of(around.cut_corners().plus(around.crossing_ends(block)).without(block.measured()))
  })

  edit blocks = @blocks[..]
  parallel.each_index(blocks.size, k => {
    if not unmeasured[k].is_empty() {
      measure(
        edit blocks[k],
        edit anchored[k],
        unmeasured[k].points(),
        views,
        visits[k].visitors,
        min_scans,
      )
    }

    // A block with no known sample will be left out, so its neighbors mustn't go by its sides.
    if not blocks[k].has_known_sample() { blocks[k] = Block.unknown(blocks[k].at) }
  })
}

// The last round finds each block's points that are false metal or beyond the bounds.
fn Field.unwanted_points(self, anchored: [SparseSet], bounds: Bounds) -> List<SparseSet> {
  parallel.filled_by(@blocks.size, k => {
    block = @blocks[k]
    if not block.has_known_sample() { return SparseSet.empty() }

    beyond = block.sides().inside.plus(block.sides().outside).without(bounds.points_in(block.at))
    SparseSet.of(anchors.find_false_metal(self, anchored, k).plus(beyond))
  })
}

// The visitors are in order, so that no scan is counted twice.
// allow(slow-guard): that's one comparison for each scan, which then reads many points.
fn measure(
  edit block: Block,
  edit anchored: SparseSet,
  points: PointSet,
  views: [View],
  visitors: [u32],
  min_scans: MinScans,
) {
  require every k in 1..visitors.size { visitors[k - 1] < visitors[k] }
  proved require has_evidence(block, views, min_scans)
  claim block.at == old block.at and has_evidence(block, views, min_scans)

  survey = gauge.measure(views, visitors, block.at, points, min_scans)
  anchored.add_all(survey.anchored)
  block.record(points, survey.samples)
  prove every index in 0..block_volume {
    at = gauge.position(block.at, index)
    sums = sums_of(gauge.readings_by(views, visitors, at))
    sums.scans <= scans_that_saw(views, at) and sums.witnesses <= scans_that_saw_air(views, at)
  } by {
    visitors_are_scans(views, visitors, views.size, gauge.position(block.at, index))
  }
}

// Returns each block that enough views come near. A cluster's blocks come together, since they read
// many of the same pixels.
fn find_visits(views: [View], min_scans: MinScans) -> List<Visit> {
  var clusters = Map<Point, List<(u32, u64)>>()
  for index, view in views {
    for Cluster { at, blocks } in view.clusters {
      clusters.get_or_insert(at, []).push((u32(index), blocks))
    }
  }

  sorted = clusters.entry_list().sorted_by(entry => entry.key)
  var visits = List<Visit>()
  for found in take parallel.map(sorted, entry => visits_in(entry.key, entry.value, min_scans)) {
    visits.append(found)
  }

  visits
}

// `nearby` has the index of each view that comes near the cluster, and the blocks that it's near.
fn visits_in(cluster: Point, nearby: [(u32, u64)], min_scans: MinScans) -> List<Visit> {
  var visits = List<Visit>(), visitors = List.filled(nearby.size, u32(0))
  for bit in 0..64 {
    var count = 0
    for (index, blocks) in nearby {
      visitors[count] = index
      count += Int((blocks >> bit) & 1)
    }

    if count >= min_scans {
      visits.push(Visit { at: coverage.block_in(cluster, bit), visitors: copy visitors[..count] })
    }
  }

  visits
}

pub fn Field.new(take blocks: List<Block>) -> Field {
  claim identical(result.blocks, old blocks)

  indexes = PointIndex.new(blocks.map(block => block.at))
  Field { blocks, indexes }
}

// Makes some points of each block unknown, so that no cube with one as a corner gets triangles.
pub fn Field.forget(edit self, sets: [SparseSet]) {
  require sets.size == @blocks.size
  claim @blocks.size == sets.size
  claim every k, block in @blocks { block.has_forgotten((old @blocks)[k], sets[k].points()) }

  for k, set in sets {
    if not set.is_empty() { @blocks[k].forget(set.points()) }
  }
}

// What's left after carving has as much evidence as it had.
pub proof fn forgetting_keeps_evidence(
  before: Block,
  after: Block,
  points: PointSet,
  views: [View],
  min_scans: Int,
) {
  require has_evidence(before, views, min_scans), after.has_forgotten(before, points)
  claim has_evidence(after, views, min_scans)
}

// Returns a block's index in `blocks`, or none if it isn't stored.
pub inline fn Field.index_of(self, at: Point) -> Size? { @indexes.find(at) }

pub inline fn Field.find(self, at: Point) -> read Block? { @blocks[try @index_of(at)] }

// The index of the block that a point of the grid is in.
pub spec fn Field.owner(self, x: Int, y: Int, z: Int) -> Size? {
  @indexes.place_of(x.floor_div(block_side), y.floor_div(block_side), z.floor_div(block_side))
}

pub spec fn Field.is_inside(self, x: Int, y: Int, z: Int) -> Bool {
  opaque

  @owner(x, y, z) is some(k) and k < @blocks.size and @blocks[k].sides().inside.holds(x, y, z)
}

pub spec fn Field.is_outside(self, x: Int, y: Int, z: Int) -> Bool {
  opaque

  @owner(x, y, z) is some(k) and k < @blocks.size and @blocks[k].sides().outside.holds(x, y, z)
}

// A point that has a side is in a stored block.
pub proof fn owns_its_points(field: Field, x: Int, y: Int, z: Int) {
  require is_near_grid(x, y, z), field.is_inside(x, y, z) or field.is_outside(x, y, z)
  claim field.owner(x, y, z) is some(k)
    and k < field.blocks.size
    and field.blocks[k].at.has_point(block_side, x, y, z)

  grid.finds_no_other_point(
    field.indexes,
    field.blocks.map(block => block.at),
    x.floor_div(block_side),
    y.floor_div(block_side),
    z.floor_div(block_side),
  )
}

// Returns the sample at a corner of a cut cube.
pub fn Field.sample(self, at: Point) -> Sample {
  (owner, Point { x, y, z }) = at.divide(block_side)
  block = @find(owner) else panic("a cut cube's corners are in stored blocks")
  block.sample(index_in_block(x, y, z))
}
