// Finds what's wrong with the scans as a whole, from a sample of their patches, so that the
// restorer can be told.
import masks
import random
import cpu/simd512
import ./noise { whole_gap }
import ./ones
import ./picture { Picture }

// How many of a scan's patches are rated. That gives their share to about one in a hundred.
const sample_size = 2048

// The noise is estimated at up to this many of those, which gives it to about one part in thirty.
const noise_sample_size = 512

// Noise has to get a warning at a third of the gap between pixels, and none at a fifth. This is as
// far as it can be from both, since it's compared with an estimate.
const max_noise = 260

// A patch is coarse if its pixels are over this many voxels apart. A stain 4 voxels across can then
// be covered over.
pub const max_fine_gap = 1.25

// `whole` counts the patches whose four pixels have readings, and `steep` and `coarse` those of
// them that are so. `gauged` counts those that have enough readings around them to show their
// noise, and `noise` is the total of that.
pub data Census {
  whole: Size = 0,
  steep: Size = 0,
  coarse: Size = 0,
  gauged: Size = 0,
  noise: Size = 0,
}

// The sample is drawn from the whole patches, so it's as large however thinly they're spread.
// `gap` is the voxels between pixels at a depth of one step.
pub simd fn Census.new(picture: Picture, gap: F64) -> Census {
  claim never panics

  simd512.enable()
  groups = whole_patches(picture)
  whole = groups.sum(group => group.count_ones())
  if whole == 0 { return Census {} }

  ranks = sample_ranks(whole)
  max_fine_depth = F32(max_fine_gap / gap)
  stride = ranks.size.ceil_div(noise_sample_size)
  var passed = 0, rated = 0, steep = 0, coarse = 0, gauged = 0, total_noise = 0
  for index, group in groups {
    invariant 0 <= gauged <= rated and 0 <= total_noise <= whole_gap * gauged

    while ranks.get(rated) is some(rank) and rank < passed + group.count_ones() {
      invariant 0 <= gauged <= rated and 0 <= total_noise <= whole_gap * gauged

      patch = 32 * index + ones.find(group, rank - passed)
      (column, row) = (patch % picture.width, patch / picture.width)
      steep += Int(picture.is_steep(column, row))
      coarse += Int(picture.patch_depth(column, row) > max_fine_depth)
      if rated % stride == 0 and noise.near(picture, column, row) is some(found) {
        (gauged, total_noise) = (gauged + 1, total_noise + found)
      }

      rated += 1
    }

    passed += group.count_ones()
  }

  Census {
    whole,
    steep: steep * whole / ranks.size,
    coarse: coarse * whole / ranks.size,
    gauged: gauged * stride * whole / ranks.size,
    noise: total_noise * stride * whole / ranks.size,
  }
}

// Returns a bit for each patch, which is set if its four pixels have readings. The last row of
// patches is left out, since it touches the border.
inline fn whole_patches(picture: Picture) -> List<u32> {
  claim 32 * result.size <= (picture.height - 1) * picture.width

  Picture { width, height, depths, .. } = picture
  var groups = List.filled(((height - 2) * width).ceil_div(32), u32(0))
  for index in 0..groups.size {
    upper = depths[32 * index..][..33]
    lower = depths[32 * index + width..][..33]
    groups[index] =
      masks.bitmask_x32(k => min(min(upper[k], upper[k + 1]), min(lower[k], lower[k + 1])) != 0)
  }

  groups
}

// Cuts the numbers below `count` into equal runs, and returns one from each. The choice is the same
// on every run, but is irregular, so that it can't fall in step with a pattern such as ribs.
fn sample_ranks(count: Size) -> List<Size> {
  require count <= picture.max_side * picture.max_side
  claim result.size == min(count, sample_size)

  runs = min(count, sample_size)
  var rng = random.new(0)
  List.filled_by(runs, run => {
    (start, end) = (run * count / runs, (run + 1) * count / runs)
    start + rng.below(end - start)
  })
}

// Returns the percentage of all the scans' patches that are too steep, if that's over a quarter.
pub fn steep_percent(scans: [Census]) -> Int? { over_a_quarter(scans, each => each.steep) }

// Does the same for those that are coarse.
pub fn coarse_percent(scans: [Census]) -> Int? { over_a_quarter(scans, each => each.coarse) }

fn over_a_quarter(scans: [Census], count_in: fn(Census) -> Size) -> Int? {
  (whole, count) = (scans.sum(each => each.whole), scans.sum(each => count_in(each)))
  if 4 * count > whole { (100 * count + whole / 2) / whole } else { none }
}

// Returns the average noise of all the scans' patches, as a percentage of the gap between pixels,
// if that's enough to move the surface.
pub fn noise_percent(scans: [Census]) -> Int? {
  (gauged, total) = (scans.sum(each => each.gauged), scans.sum(each => each.noise))
  if total > max_noise * gauged { 100 * (total / gauged) / whole_gap } else { none }
}
