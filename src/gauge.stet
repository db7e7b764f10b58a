// Measures how far chosen points are from the surface, with one point in each lane of a vector.
//
// A reading takes some hundred operations, most of which wait for the one before, and its pixels
// are seldom in the cache. So it's split into four stages, and each pass of the loop does them for
// different groups of points. The first two are a whole scan ahead, and prefetch the pixels.
part proofs/gauge

import vectors { Vec3, vec3 }
import cpu/simd
import cpu/simd512
import extra/space { Mat3 }
import ./grid { Point, PointSet, block_side, block_volume }
import ./picture { Picture, Rater, head_on, larger, smaller }
import ./scan { Camera }
import ./simd_width { lanes }
import ./tally {
  Distance, MinScans, Reading, Sample, Subtotal, Sums, Tally, Vote, Weight, sums_of, band,
  corner_reach, max_distance, max_subtotal_scans, steps_per_voxel, sum_count,
}
import ./view { View }

// A scanner can't see behind a surface, where a thin wall may already have ended. So a reading's
// weight falls to 1 between 0.5 and 1.5 voxels behind, where one scan from the other side outweighs
// thousands of them.
const full_trust = 32.0

type Floats = [F32; lanes]
type Ints = [i32; lanes]

// Some points, and their Subtotals, with a vector for each sum.
data Group {
  xs: Floats = [0.0; lanes],
  ys: Floats = [0.0; lanes],
  zs: Floats = [0.0; lanes],
  sums: [Ints; sum_count] = [[0; lanes]; sum_count],
}

// Where a scanner sees a group's points.
data Sighting {
  depths: Floats = [0.0; lanes],
  ray_lengths: Floats = [0.0; lanes],
  patches: [u32; lanes] = [0; lanes],
  acrosses: Floats = [0.0; lanes],  // How far across and down its patch each point is, from 0 to 1.
  downs: Floats = [0.0; lanes],
  // The rays through the patches' middles, for rating them.
  middle_xs: Floats = [0.0; lanes],
  middle_ys: Floats = [0.0; lanes],
}

// The samples of some of a block's points, in order, and which of those points are anchored.
pub data Survey { samples: List<Sample> = [], anchored: PointSet = PointSet {} }

// Measures a block's chosen points. `visitors` has the indexes of all the views that may have a
// reading for one.
pub fn measure(
  views: [View],
  visitors: [u32],
  block: Point,
  chosen: PointSet,
  min_scans: MinScans,
) -> Survey {
  require block.is_within(grid.reach)
  claim result.samples.size == chosen.rank(block_volume)
  claim every index in 0..block_volume {
    if chosen.contains(index) {
      result.samples.get(chosen.rank(index)) is some(sample)
        and sample
          == sums_of(readings_by(views, visitors, position(block, index))).sample(min_scans)
    }
  }

  count = chosen.count()
  if count == 0 {
    prove every index in 0..block_volume { not chosen.contains(index) } by {
      grid.ranks_rise(chosen, index, block_volume)
    }

    return Survey {}
  }

  var groups = group_points(block, chosen, count), tallies = List<Tally>(), done = 0
  spec blank = groups
  while visitors.size - done > max_subtotal_scans {
    // The groups are blank again, and the tallies have all the readings so far.
    invariant identical(groups, blank) and 0 <= done <= visitors.size
    invariant tallies.is_empty() and done == 0
      or are_totals(tallies, count, blank, views, visitors[..done])

    end = done + max_subtotal_scans
    add_readings(views, visitors[done..end], edit groups)
    proof totals_add_up(tallies, count, blank, groups, views, visitors, done, end)
    tallies = List.filled_by(count, index => total(tallies, groups, index))
    (groups, done) = (group_points(block, chosen, count), end)
  }

  add_readings(views, visitors[done..], edit groups)
  proof totals_add_up(tallies, count, blank, groups, views, visitors, done, visitors.size)
  var samples = List.filled(count, tally.unknown), is_anchored = List.filled(count, false)
  for rank in 0..count {
    sums = total(tallies, groups, rank)
    (samples[rank], is_anchored[rank]) = (sums.sample(min_scans), sums.is_anchored())
  }

  Survey { samples, anchored: chosen.filter_by_rank(rank => is_anchored[rank]) }
}

// A point's sample is the same for any order of the scans, and whichever other points are chosen.
pub proof fn order_is_ignored(
  views: [View],
  visitors: [u32],
  other_views: [View],
  other_visitors: [u32],
  at: Vec3<F32>,
) {
  require every index in visitors { index < views.size },
    every index in other_visitors { index < other_views.size }
  require is_permutation(
    visitors.map(index => views[index]),
    other_visitors.map(index => other_views[index]),
  )
  claim sums_of(readings_by(views, visitors, at))
    == sums_of(readings_by(other_views, other_visitors, at))

  (scans, other_scans) =
    (visitors.map(index => views[index]), other_visitors.map(index => other_views[index]))
  prove readings_by(views, visitors, at) == scans.map(view => reading_by(view, at))
  prove readings_by(other_views, other_visitors, at)
    == other_scans.map(view => reading_by(view, at))
}

// Returns each scan's votes on a block's chosen points, in order. Every scan is asked, since one
// can see through a block that's far from its surface.
pub fn poll(views: [View], block: Point, chosen: PointSet) -> List<List<Vote>> {
  require block.is_within(grid.reach)
  claim result.size == views.size
  claim every k, view in views { is_ballot(result[k], view, block, chosen) }

  count = chosen.count()
  groups = group_points(block, chosen, count)
  var sightings = List.filled(groups.size, Sighting {}), ballots = List<List<Vote>>()
  for done, view in views {
    invariant ballots.size == done
    invariant every k in 0..done { is_ballot(ballots[k], views[k], block, chosen) }

    var votes = votes_by(view, groups, edit sightings)
    votes.truncate(count)
    ballots.push(votes)
  }

  ballots
}

// Each kind of scan gets its own copy of the loops.
simd fn votes_by(view: View, groups: [Group], edit sightings: [Sighting]) -> List<Vote> {
  claim result.size == groups.size * lanes
  claim every rank, vote in result { vote == reading_by(view, point_at(groups, rank)).vote() }

  simd.enable_gathers()
  simd512.enable()
  if view.picture.is_rated() {
    Gauge.new(view, true).votes(groups, edit sightings)
  } else {
    Gauge.new(view, false).votes(groups, edit sightings)
  }
}

inline fn Gauge.votes(self, groups: [Group], edit sightings: [Sighting]) -> List<Vote> {
  require sightings.size == groups.size
  claim result.size == groups.size * lanes
  claim every rank, vote in result { vote == @reading(point_at(groups, rank)).vote() }

  @sight_all(groups, edit sightings)
  for seen in sightings { @prefetch(seen) }

  var votes = List.filled(groups.size * lanes, Vote.abstain)
  for index, seen in sightings {
    votes.chunk(index, lanes).copy_from(@vote(groups[index], seen))
  }

  votes
}

// The votes are narrower than the readings, and one loop for both wouldn't be a vector's.
inline fn Gauge.vote(self, group: Group, seen: Sighting) -> [Vote; lanes] {
  proved require @sees(group, seen)
  claim every k in 0..lanes { result[k] == @reading(group.point(k)).vote() }

  surface = @look_up(seen)
  var distances = [Distance(0); lanes], weights = [Weight(0); lanes]
  for k in 0..lanes {
    Reading { distance, weight } = @read_one(surface.lane(k), seen.lane(k, @has_facings))
    (distances[k], weights[k]) = (distance, weight)
  }

  var votes = [Vote.abstain; lanes]
  for k in 0..lanes {
    votes[k] = Reading { distance: distances[k], weight: weights[k] }.vote()
  }

  votes
}

// `earlier` is empty unless there are too many scans for one Subtotal.
inline fn total(earlier: [Tally], groups: [Group], index: Size) -> Tally {
  proved require are_sound(groups)
  claim result.sums() == total_sums(earlier, groups, index)

  subtotal = groups[index / lanes].subtotal(index % lanes)
  if earlier.is_empty() { Tally.new().plus(subtotal) } else { earlier[index].plus(subtotal) }
}

// The last group's spare lanes are at the block's first point, and their sums are never read.
simd fn group_points(block: Point, chosen: PointSet, count: Size) -> List<Group> {
  proved require count == chosen.rank(block_volume), block.is_within(grid.reach)
  claim count <= result.size * lanes and are_blank(result)
  claim every index in 0..block_volume {
    if chosen.contains(index) {
      chosen.rank(index) < count
        and identical(point_at(result, chosen.rank(index)), position(block, index))
    }
  }

  simd512.enable()
  var indexes = List.filled(count.round_up(lanes), u16(0))
  chosen.list(edit indexes)
  prove every index in 0..block_volume {
    not chosen.contains(index) or chosen.rank(index) < count
  } by {
    grid.ranks_rise(chosen, index, block_volume)
  }

  first = block.times(block_side).to_vector().to_f32()
  List.filled_by(indexes.size / lanes, number => group_at(first, indexes.chunk(number, lanes)))
}

inline fn group_at(first: Vec3<F32>, indexes: [u16]) -> Group {
  claim every k in 0..lanes {
    result.subtotal(k) == Subtotal {} and identical(result.point(k), moved(first, indexes[k]))
  }

  var group = Group {}
  for k in 0..lanes {
    Vec3 { x, y, z } = moved(first, indexes[k])
    (group.xs[k], group.ys[k], group.zs[k]) = (x, y, z)
  }

  group
}

inline fn moved(first: Vec3<F32>, number: u16) -> Vec3<F32> {
  index = i32(number)
  vec3(
    first.x + F32(index % block_side),
    first.y + F32(index / block_side % block_side),
    first.z + F32(index / (block_side * block_side)),
  )
}

inline fn Group.subtotal(self, k: Int) -> Subtotal {
  require 0 <= k < lanes
  claim never panics
  claim every sum in 0..sum_count { result.values[sum] == @sums[sum][k] }

  var subtotal = Subtotal {}
  for sum in 0..sum_count { subtotal.values[sum] = @sums[sum][k] }
  subtotal
}

fn add_readings(views: [View], visitors: [u32], edit groups: [Group]) {
  proved require have_room(groups, visitors.size)
  claim all_gain(old groups, groups, views, visitors)

  with_facings = visitors.filter(index => views[index].picture.is_rated())
  without_facings = visitors.filter(index => not views[index].picture.is_rated())
  if not with_facings.is_empty() { add_by_stored_facings(views, with_facings, edit groups) }
  spec halfway = groups
  proof room_is_left(old groups, groups, views, with_facings, without_facings.size)
  if not without_facings.is_empty() { add_by_rating_patches(views, without_facings, edit groups) }
  proof both_kinds_are_gained(
    old groups,
    halfway,
    groups,
    views,
    visitors,
    with_facings,
    without_facings,
  )
}

simd fn add_by_stored_facings(views: [View], visitors: [u32], edit groups: [Group]) {
  proved require are_rated(views, visitors, true), have_room(groups, visitors.size)
  claim all_gain(old groups, groups, views, visitors)

  simd.enable_gathers()
  simd512.enable()
  run_stages(views, visitors, true, edit groups)
}

simd fn add_by_rating_patches(views: [View], visitors: [u32], edit groups: [Group]) {
  proved require are_rated(views, visitors, false), have_room(groups, visitors.size)
  claim all_gain(old groups, groups, views, visitors)

  simd.enable_gathers()
  simd512.enable()
  run_stages(views, visitors, false, edit groups)
}

inline fn run_stages(views: [View], visitors: [u32], has_facings: Bool, edit groups: [Group]) {
  require visitors.size > 0, groups.size > 0
  proved require are_rated(views, visitors, has_facings), have_room(groups, visitors.size)
  claim all_gain(old groups, groups, views, visitors)

  var sightings = List.filled(groups.size, Sighting {})
  var current = Gauge.new(views[visitors[0]], has_facings)
  current.sight_all(groups, edit sightings)
  for done in 1..visitors.size {
    invariant identical(current, gauge_of(views[visitors[done - 1]]))
      and current.sees_all(groups, sightings)

    // The current scan has been sighted, but only the ones before it have been added.
    invariant all_gain(old groups, groups, views, visitors[..done - 1])

    next = Gauge.new(views[visitors[done]], has_facings)
    spec before = groups
    current.hand_over(next, edit groups, edit sightings)
    proof one_more_is_gained(old groups, before, groups, views, visitors, done - 1)
    current = next
  }

  spec before = groups
  current.finish(sightings, edit groups)
  proof one_more_is_gained(old groups, before, groups, views, visitors, visitors.size - 1)
}

inline fn Gauge.sight_all(self, groups: [Group], edit sightings: [Sighting]) {
  proved require sightings.size == groups.size
  claim @sees_all(groups, sightings)

  for index, group in groups { @sight(@cast(group), edit sightings[index]) }
}

// Adds this scan's readings, while it finds where the next scan sees each point.
inline fn Gauge.hand_over(self, next: Gauge, edit groups: [Group], edit sightings: [Sighting]) {
  proved require groups.size > 0, @sees_all(groups, sightings)
  claim @adds_to_all(old groups, groups) and next.sees_all(groups, sightings)

  last = groups.size - 1
  var rays = next.cast(groups[0]), surface = @look_up(sightings[0])
  for index in 0..last {
    // These two stages are a group ahead of the other two.
    invariant next.casts(groups[index], rays) and @looks_up(sightings[index], surface)
    invariant every k in 0..index {
      @adds((old groups)[k], groups[k]) and next.sees(groups[k], sightings[k])
    }

    later_surface = @look_up(sightings[index + 1])
    later_rays = next.cast(groups[index + 1])
    @step(next, rays, surface, edit groups[index], edit sightings[index])
    next.prefetch(sightings[max(index - 1, 0)])
    (rays, surface) = (later_rays, later_surface)
  }

  @step(next, rays, surface, edit groups[last], edit sightings[last])
  next.prefetch(sightings[max(last - 1, 0)])
  next.prefetch(sightings[last])
}

// Does the last stage of this scan for one group, and the second stage of the next scan.
inline fn Gauge.step(
  self,
  next: Gauge,
  rays: Rays,
  surface: Surface,
  edit group: Group,
  edit seen: Sighting,
) {
  proved require @sees(group, seen), @looks_up(seen, surface), next.casts(group, rays)
  claim @adds(old group, group) and next.sees(group, seen)

  @add(surface, seen, edit group)
  next.sight(rays, edit seen)
}

inline fn Gauge.finish(self, sightings: [Sighting], edit groups: [Group]) {
  proved require @sees_all(groups, sightings)
  claim @adds_to_all(old groups, groups)

  for index, seen in sightings { @add(@look_up(seen), seen, edit groups[index]) }
}

// The lines from a scanner to a group's points, as their x and y at a depth of 1.
data Rays { xs: Floats = [0.0; lanes], ys: Floats = [0.0; lanes], depths: Floats = [0.0; lanes] }

// What a scan saw in line with a group's points. The depths are in the scan's own steps. A facing
// that wasn't stored is still a dot product, to be finished with `squared_lengths`.
data Surface {
  depths: Floats = [0.0; lanes],
  facings: Floats = [0.0; lanes],
  squared_lengths: Floats = [0.0; lanes],
}

// One lane of Rays, of a Sighting and of a Surface.
data Ray { x: F32, y: F32, depth: F32 }

data Sight {
  depth: F32,
  patch: u32,
  across: F32,
  down: F32,
  ray_length: F32,
  middle_x: F32,
  middle_y: F32,
}

data Spot { depth: F32, facing: F32, squared_lengths: F32 }

// A patch's two rows, with two depths in each.
data Patch { upper: u32, lower: u32, facing: u32 }

inline fn Group.point(self, k: Int) -> Vec3<F32> { vec3(@xs[k], @ys[k], @zs[k]) }

inline fn Rays.lane(self, k: Int) -> Ray { Ray { x: @xs[k], y: @ys[k], depth: @depths[k] } }

inline fn Sighting.lane(self, k: Int, has_facings: Bool) -> Sight {
  Sight {
    depth: @depths[k],
    patch: @patches[k],
    across: @acrosses[k],
    down: @downs[k],
    ray_length: @ray_lengths[k],
    middle_x: if has_facings { 0.0 } else { @middle_xs[k] },
    middle_y: if has_facings { 0.0 } else { @middle_ys[k] },
  }
}

inline fn Surface.lane(self, k: Int) -> Spot {
  Spot { depth: @depths[k], facing: @facings[k], squared_lengths: @squared_lengths[k] }
}

// A view, in the F32s that its readings are worked out with.
data Gauge {
  to_scanner: Mat3<F32>,
  eye: Vec3<F32>,
  center_x: F32,
  center_y: F32,
  unit: F32,
  rater: Rater,
  left: picture.Offset,
  top: picture.Offset,
  width: picture.Side,
  height: picture.Side,
  depths: [u16],
  ray_xs: [F32],
  ray_ys: [F32],
  facings: [u8],
  has_facings: Bool,
}
  where depths.size == width * height + lanes,
    ray_xs.size == width,
    ray_ys.size == height,
    facings.size == depths.size or not has_facings

inline fn Gauge.new(view: View, has_facings: Bool) -> Gauge {
  require view.picture.is_rated() or not has_facings
  claim never panics

  Camera { lens, pose, .. } = view.camera
  Picture { left, top, width, height, depths, rater, ray_xs, ray_ys, facings } = view.picture
  Gauge {
    to_scanner: view.to_scanner.to_f32(),
    eye: pose.at.to_f32(),
    center_x: F32(lens.center_x),
    center_y: F32(lens.center_y),
    unit: F32(view.unit),
    rater,
    left,
    top,
    width,
    height,
    depths,
    ray_xs,
    ray_ys,
    facings: facings[..if has_facings { depths.size } else { 0 }],
    has_facings,
  }
}

// This is what the four stages work out for each lane. The proofs use it, and the program doesn't.
fn Gauge.reading(self, at: Vec3<F32>) -> Reading {
  claim never panics

  seen = @sight_one(@cast_one(at))
  @read_one(@interpolate(@fetch(seen.patch), seen), seen)
}

inline fn Gauge.cast(self, group: Group) -> Rays {
  claim @casts(group, result)

  var rays = Rays {}
  for k in 0..lanes {
    Ray { x, y, depth } = @cast_one(group.point(k))
    (rays.xs[k], rays.ys[k], rays.depths[k]) = (x, y, depth)
  }

  rays
}

inline fn Gauge.cast_one(self, at: Vec3<F32>) -> Ray {
  seen = @to_scanner.apply(at - @eye)
  Ray { x: seen.x / seen.z, y: seen.y / seen.z, depth: seen.z }
}

inline fn Gauge.sight(self, rays: Rays, edit sighting: Sighting) {
  claim every k in 0..lanes {
    identical(sighting.lane(k, @has_facings), @sight_one(rays.lane(k)))
  }

  var seen = Sighting {}
  for k in 0..lanes {
    one = @sight_one(rays.lane(k))
    (seen.patches[k], seen.ray_lengths[k]) = (one.patch, one.ray_length)
    (seen.acrosses[k], seen.downs[k]) = (one.across, one.down)
    (seen.middle_xs[k], seen.middle_ys[k]) = (one.middle_x, one.middle_y)
  }

  (sighting.depths, sighting.ray_lengths) = (rays.depths, seen.ray_lengths)
  (sighting.patches, sighting.acrosses, sighting.downs) = (seen.patches, seen.acrosses, seen.downs)
  if not @has_facings {
    (sighting.middle_xs, sighting.middle_ys) = (seen.middle_xs, seen.middle_ys)
  }
}

// Finds the patch that a point is in line with. One that's out of sight gets a patch of the
// picture's border, or an index past its end.
inline fn Gauge.sight_one(self, ray: Ray) -> Sight {
  (x, y) = (ray.x * @rater.focal_x + @center_x, ray.y * @rater.focal_y + @center_y)
  row = i32(y.floor().to_int_clamped(-1, scan.max_side)) - i32(@top)

  // A negative number wraps to a huge one, so one limit serves both ends.
  column =
    min(u32.wrap(i32(x.floor().to_int_clamped(-1, scan.max_side)) - i32(@left)), u32(@width - 1))
  Sight {
    depth: ray.depth,
    patch: if ray.depth > 0.0 { u32.wrap(row * i32(@width)) +% column } else { 0 },
    across: x - x.floor(),
    down: y - y.floor(),
    ray_length: vec3(ray.x, ray.y, 1.0).length_squared().sqrt(),
    middle_x: if @has_facings { 0.0 } else { @ray_xs[Int(column)] },
    middle_y: if @has_facings { 0.0 } else { @ray_ys[Int(min(u32.wrap(row), u32(@height - 1)))] },
  }
}

// Neighboring points mostly share their cache lines, so every other one is enough.
inline fn Gauge.prefetch(self, seen: Sighting) {
  lower_row = @depths[@width..]
  for k in 0..lanes by 2 {
    patch = Int(seen.patches[k])
    @depths.prefetch(patch)
    lower_row.prefetch(patch)
    if @has_facings { @facings.prefetch(patch) }
  }
}

inline fn Gauge.look_up(self, seen: Sighting) -> Surface {
  claim @looks_up(seen, result)

  var uppers = [u32(0); lanes], lowers = [u32(0); lanes], facings = [u32(0); lanes]
  for k in 0..lanes {
    Patch { upper, lower, facing } = @fetch(seen.patches[k])
    (uppers[k], lowers[k], facings[k]) = (upper, lower, facing)
  }

  var surface = Surface {}
  for k in 0..lanes {
    patch = Patch { upper: uppers[k], lower: lowers[k], facing: facings[k] }
    Spot { depth, facing, squared_lengths } = @interpolate(patch, seen.lane(k, @has_facings))
    (surface.depths[k], surface.facings[k], surface.squared_lengths[k]) =
      (depth, facing, squared_lengths)
  }

  surface
}

inline fn Gauge.fetch(self, index: u32) -> Patch {
  // The last row is border, so it stands in for all that's above or below the picture.
  (lower_row, last_row) = (@depths[@width..], u32(@width * (@height - 1)))
  at = Int(min(index, last_row))
  Patch {
    upper: u32(@depths[at]) | (u32(@depths[at + 1]) << 16),
    lower: u32(lower_row[at]) | (u32(lower_row[at + 1]) << 16),
    facing: if @has_facings { @facings.load_le32(at) & 0xff } else { 0 },
  }
}

inline fn Gauge.interpolate(self, patch: Patch, seen: Sight) -> Spot {
  (a, b) = (F32(patch.upper & 0xffff), F32(patch.upper >> 16))
  (c, d) = (F32(patch.lower & 0xffff), F32(patch.lower >> 16))
  depth = mix(mix(a, b, seen.across), mix(c, d, seen.across), seen.down)
  if @has_facings {
    return Spot { depth, facing: F32(patch.facing), squared_lengths: 0.0 }
  }

  (facing, squared_lengths) = @rater.rate(a, b, c, d, vec3(seen.middle_x, seen.middle_y, 1.0))
  Spot { depth, facing, squared_lengths }
}

inline fn Gauge.add(self, surface: Surface, seen: Sighting, edit group: Group) {
  proved require @sees(group, seen), @looks_up(seen, surface)
  claim @adds(old group, group)

  var sums: [Ints; sum_count] = [[0; lanes]; sum_count]
  for k in 0..lanes {
    invariant every lane in 0..k {
      expected = group.subtotal(lane).plus(@reading(group.point(lane)))
      every sum in 0..sum_count { sums[sum][lane] == expected.values[sum] }
    }

    subtotal = group.subtotal(k).plus(@read_one(surface.lane(k), seen.lane(k, @has_facings)))
    for sum in 0..sum_count { sums[sum][k] = subtotal.values[sum] }
  }

  // Assigning the whole array at once would keep it out of the registers.
  for sum in 0..sum_count { group.sums[sum] = sums[sum] }
}

inline fn Gauge.read_one(self, spot: Spot, seen: Sight) -> Reading {
  along_ray = (spot.depth * @unit - seen.depth) * seen.ray_length
  facing = if @has_facings {
    spot.facing
  } else {
    F32(picture.facing_of(spot.facing, spot.squared_lengths))
  }

  reading_of(along_ray, facing)
}

inline fn reading_of(along_ray: F32, facing: F32) -> Reading {
  distance = along_ray * facing * (1.0 / head_on)
  trust = smaller((distance + 1.5) * full_trust, full_trust)
  least = smaller(facing, 1.0)  // A patch that isn't evidence has a facing of 0.
  is_near = (distance > -corner_reach) & (distance < band)
  weight = if is_near { larger(facing * trust, least) } else { 0.0 }
  Reading {
    distance: i32((distance * steps_per_voxel).to_int_clamped(-max_distance, max_distance)),
    weight: i32(weight.to_int_clamped(0, tally.max_weight)),
  }
}

inline fn mix(from: F32, to: F32, fraction: F32) -> F32 { from + (to - from) * fraction }
