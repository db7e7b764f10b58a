// Averages the scans' readings at one point of the grid.
//
// The sums are integers. Unlike sums of floats, they come out the same in any order.
import ./anchors

// Distances are whole numbers of steps, and a voxel is this many steps wide.
pub const steps_per_voxel = 256

// A cube that the surface cuts has corners up to 1.73 voxels from it, and the rest allows for
// noise. So the field has no use for a point that the scans put farther out, and near a sharp edge
// it would do harm: a slanted scan takes the air behind the edge for metal, and a surface would be
// made between that and the air which the other scans saw.
pub const corner_reach = 2
const max_sample = corner_reach * steps_per_voxel

// A scan speaks for points from `corner_reach` voxels behind the surface that it saw to this many
// in front. It goes farther in front, where it can see, so as to outvote such a scan.
pub const band = 3
pub const max_distance = band * steps_per_voxel

// How far a point is in front of the surface. It's negative behind it.
pub type Distance = i32 where -max_distance <= it <= max_distance

pub const max_weight = 8191
pub type Weight = i32 where 0 <= it <= max_weight

// What one scan says about one point. A weight of 0 means that it's no evidence for the point. The
// distance is then `max_distance` only if the scan sees through the point.
pub data Reading { distance: Distance, weight: Weight }

// True if the scan saw that the point is in the air, give or take a voxel. A scan that has it
// deeper may be looking at the other face of a thin wall, and can't tell where that ends.
pub inline fn Reading.is_witness(self) -> Bool { (@weight > 0) & (@distance > -steps_per_voxel) }

// True if the scan also has the point near enough to its surface to be a corner of a cut cube.
pub inline fn Reading.is_near_witness(self) -> Bool { @is_witness() & (@distance <= max_sample) }

// What one scan says about whether a point that's inside the part is really there.
pub type Vote = abstain | in_favor | against

pub inline fn Reading.vote(self) -> Vote {
  if @weight > 0 { :in_favor } else if @distance == max_distance { :against } else { :abstain }
}

// How many scans have to measure a point before it counts as known.
pub type MinScans = Int where it >= 1

// What the field stores for a point: a Distance, or `unknown`.
pub type Sample = i16
pub const unknown: Sample = 32_767

// What's added up for each point. Everything that stores or adds these has an array, with one
// number for each of them.
pub type Sum =
  | weighted_distance
  | weight
  | scans
  | witnesses
  | near_witnesses
  | outside_anchors
  | inside_anchors

pub const sum_count = Sum.all.size

// What a reading adds to one of the sums.
inline fn Reading.term(self, sum: Sum) -> i32 {
  match sum {
    :weighted_distance => @distance * @weight
    :weight => @weight
    :scans => min(@weight, 1)
    :witnesses => i32(@is_witness())
    :near_witnesses => i32(@is_near_witness())
    :outside_anchors => i32(anchors.holds_outside(self))
    :inside_anchors => i32(anchors.holds_inside(self))
  }
}

// The sums of a few scans' readings, which are narrow enough for the lanes of a vector.
pub data Subtotal { values: [i32; sum_count] = [0; sum_count] }

pub const max_subtotal_scans = 256

pub inline fn Subtotal.get(self, sum: Sum) -> Int { @values[Int(sum)] }

// Up to `max_subtotal_scans` readings can't make these wrap, as `subtotals_are_exact` proves.
pub inline fn Subtotal.plus(self, reading: Reading) -> Subtotal {
  var values = @values
  for k in 0..sum_count { values[k] +%= reading.term(Sum.all[k]) }
  Subtotal { values }
}

pub spec fn Subtotal.is_sound(self) -> Bool { @sums().are_possible() }

// The sums of any number of Subtotals.
pub type Tally { values: [Int; sum_count] = [0; sum_count] }
  claim sums_from(sum => @values[Int(sum)]).are_possible()

pub fn Tally.new() -> Tally {
  claim result.sums() == sums_of([])

  Tally {}
}

inline fn Tally.get(self, sum: Sum) -> Int { @values[Int(sum)] }

pub inline fn Tally.plus(self, subtotal: Subtotal) -> Tally {
  proved require subtotal.is_sound()
  claim result.sums() == @sums().plus(subtotal.sums())

  var values = @values
  for k in 0..sum_count { values[k] += subtotal.values[k] }
  Tally { values }
}

// Returns the weighted average, if enough scans measured the point and it's near the surface. A
// surface is where the air begins, so for a point outside the part, only witnesses count.
//
// Beside an inside corner, the scans that have the other face behind a point pull its average past
// `corner_reach`. If enough scans have it nearer, it's at that reach, however many of those there
// are.
pub inline fn Tally.sample(self, min_scans: MinScans) -> Sample {
  claim if @get(:scans) < min_scans { result == unknown }
  claim if @get(:witnesses) >= min_scans
      and @get(:weighted_distance) <= max_sample * @get(:weight) {
    result != unknown
  }

  claim if @get(:near_witnesses) >= min_scans { result != unknown }
  claim result == unknown or -max_distance <= result <= max_sample
  claim result == @sums().sample(min_scans)

  if @get(:scans) < min_scans { return unknown }

  average = @get(:weighted_distance) / @get(:weight)
  if average > max_sample {
    return if @get(:near_witnesses) >= min_scans { max_sample } else { unknown }
  }

  if average >= 0 and @get(:witnesses) < min_scans { unknown } else { i16(average) }
}

// True if a reading anchors the point on its own side, as anchors.stet explains. The average is
// rounded toward 0, so a point is inside only from a whole step behind the surface.
pub inline fn Tally.is_anchored(self) -> Bool {
  claim result == @sums().is_anchored()

  is_inside = @get(:weighted_distance) <= -@get(:weight)
  (if is_inside { @get(:inside_anchors) } else { @get(:outside_anchors) }) > 0
}

// The exact sums of some readings.
pub spec data Sums {
  weighted_distance: Int,
  weight: Int,
  scans: Int,
  witnesses: Int,
  near_witnesses: Int,
  outside_anchors: Int,
  inside_anchors: Int,
}

pub spec fn sums_of(readings: [Reading]) -> Sums {
  Sums {
    weighted_distance: readings.sum(each => each.distance * each.weight),
    weight: readings.sum(each => each.weight),
    scans: readings.count(each => each.weight > 0),
    witnesses: readings.count(each => each.is_witness()),
    near_witnesses: readings.count(each => each.is_near_witness()),
    outside_anchors: readings.count(each => anchors.holds_outside(each)),
    inside_anchors: readings.count(each => anchors.holds_inside(each)),
  }
}

pub spec fn Sums.plus(self, other: Sums) -> Sums {
  Sums {
    weighted_distance: @weighted_distance + other.weighted_distance,
    weight: @weight + other.weight,
    scans: @scans + other.scans,
    witnesses: @witnesses + other.witnesses,
    near_witnesses: @near_witnesses + other.near_witnesses,
    outside_anchors: @outside_anchors + other.outside_anchors,
    inside_anchors: @inside_anchors + other.inside_anchors,
  }
}

// What's true of the sums of any readings.
pub spec fn Sums.are_possible(self) -> Bool {
  0 <= @near_witnesses <= @witnesses <= @scans <= @weight <= max_weight * @scans
    and 0 <= @outside_anchors <= @scans
    and 0 <= @inside_anchors <= @scans
    and -max_distance * @weight <= @weighted_distance <= max_distance * @weight
}

spec fn sums_from(value_of: fn(Sum) -> Int) -> Sums {
  Sums {
    weighted_distance: value_of(:weighted_distance),
    weight: value_of(:weight),
    scans: value_of(:scans),
    witnesses: value_of(:witnesses),
    near_witnesses: value_of(:near_witnesses),
    outside_anchors: value_of(:outside_anchors),
    inside_anchors: value_of(:inside_anchors),
  }
}

pub spec fn Tally.sums(self) -> Sums { sums_from(sum => @get(sum)) }
pub spec fn Subtotal.sums(self) -> Sums { sums_from(sum => @get(sum)) }

// The sample that a point with these sums should have.
pub spec fn Sums.sample(self, min_scans: Int) -> Int {
  if @scans < min_scans or @weight <= 0 { return unknown }

  average = @weighted_distance / @weight
  needed = if average > max_sample {
    @near_witnesses
  } else if average >= 0 {
    @witnesses
  } else {
    @scans
  }

  if needed < min_scans { unknown } else { min(average, max_sample) }
}

// True if a reading anchors the point on the side where the average puts it.
pub spec fn Sums.is_anchored(self) -> Bool {
  is_inside = @weight > 0 and @weighted_distance / @weight < 0
  (if is_inside { @inside_anchors } else { @outside_anchors }) > 0
}

// The order of any number of readings changes nothing.
pub proof fn any_order_has_the_same_sums(readings: [Reading], shuffled: [Reading]) {
  require is_permutation(readings, shuffled)
  claim sums_of(readings) == sums_of(shuffled)
}

// A known point is on a side only if some scan has it there. Slabs rely on this.
pub proof fn some_scan_has_the_side(readings: [Reading], min_scans: MinScans) {
  spec sample = sums_of(readings).sample(min_scans)
  claim if sample < 0 {
    any each in readings { each.weight > 0 and each.distance < 0 }
  }

  claim if 0 <= sample < unknown {
    any each in readings { each.weight > 0 and each.distance >= 0 }
  }
}

// A scan that didn't measure a point is no evidence, and one that did counts once, however sure.
pub proof fn each_scan_counts_once(reading: Reading) {
  claim if reading.weight == 0 { sums_of([reading]) == sums_of([]) }
  claim if reading.weight > 0 { sums_of([reading]).scans == 1 }
}

// A Subtotal starts with nothing, and each reading adds just its own sums.
pub proof fn subtotals_are_exact(subtotal: Subtotal, reading: Reading) {
  require subtotal.is_sound(), subtotal.get(:scans) < max_subtotal_scans
  claim Subtotal {}.is_sound() and Subtotal {}.sums() == sums_of([])
  claim subtotal.plus(reading).is_sound()
    and subtotal.plus(reading).get(:scans) <= subtotal.get(:scans) + 1
  claim subtotal.plus(reading).sums() == subtotal.sums().plus(sums_of([reading]))
}
