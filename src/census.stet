// Finds what's wrong with the scans as a whole, from a sample of their patches, so that the
// restorer can be told.
import masks
import random
import cpu/simd512
import ./noise { whole_gap }
import ./ones
import ./picture { Picture }

// How many of a scan's patches are rated. That gives their share to about one in a hundred.
const sample_size = 2048

// The noise is estimated at up to this many of those, which gives it to about one part in thirty.
const noise_sample_size = 512

// Noise has to get a warning at a third of the gap between pixels, and none at a fifth. This is as
// far as it can be from both, since it's compared with an estimate.
const max_noise = 260

// A patch is coarse if its pixels are over this many voxels apart. A stain 4 voxels across can then
// be covered over.
pub const max_fine_gap = 1.25

// `whole` counts the patches whose four pixels have readings, and `steep` and `coarse` those of
// them that are so.
pub data Census {
  whole: Size = 0,
  steep: Size = 0,
  coarse: Size = 0,
  noise: NoiseSum = NoiseSum {},
}

// How many patches have enough readings around them to show their noise, and the total of that.
pub data NoiseSum { patches: Size = 0, total: Size = 0 }

type PatchCount = Int where 0 <= it <= picture.max_side * picture.max_side

data Patch { column: Size, row: Size }

spec fn are_in(picture: Picture, patches: [Patch]) -> Bool {
  every patch in patches {
    patch.column < picture.width and patch.row < picture.height - 1
  }
}

// `gap` is the voxels between pixels at a depth of one step.
pub simd fn Census.new(picture: Picture, gap: F64) -> Census {
  claim never panics

  simd512.enable()
  (whole, sample) = sample_whole_patches(picture)
  if sample.is_empty() { return Census {} }

  max_fine_depth = F32(max_fine_gap / gap)
  steep = sample.count(patch => picture.is_steep(patch.column, patch.row))
  coarse = sample.count(patch => picture.patch_depth(patch.column, patch.row) > max_fine_depth)
  Census {
    whole,
    steep: steep * whole / sample.size,
    coarse: coarse * whole / sample.size,
    noise: estimate_noise(picture, sample, whole),
  }
}

// Returns the noise of all the `whole` patches that the sample stands for.
inline fn estimate_noise(picture: Picture, sample: [Patch], whole: PatchCount) -> NoiseSum {
  proved require 0 < sample.size <= sample_size, are_in(picture, sample)
  claim never panics

  stride = sample.size.ceil_div(noise_sample_size)
  var patches = 0, total = 0
  for index in 0..sample.size by stride {
    invariant 0 <= patches <= index and 0 <= total <= whole_gap * patches

    found = noise.near(picture, sample[index].column, sample[index].row) else continue
    (patches, total) = (patches + 1, total + found)
  }

  NoiseSum {
    patches: patches * stride * whole / sample.size,
    total: total * stride * whole / sample.size,
  }
}

// Returns how many patches are whole, and a sample of just those, so that it's as large however
// thinly they're spread.
inline fn sample_whole_patches(picture: Picture) -> (PatchCount, List<Patch>) {
  claim never panics
  claim result.1.size <= sample_size and are_in(picture, result.1)

  groups = whole_patches(picture)
  whole = groups.sum(group => group.count_ones())
  ranks = sample_ranks(whole)
  var sample = List<Patch>(), passed = 0
  sample.reserve(ranks.size)
  for index, group in groups {
    invariant are_in(picture, sample)

    while ranks.get(sample.size) is some(rank) and rank < passed + group.count_ones() {
      at = 32 * index + ones.find(group, rank - passed)
      sample.push(Patch { column: at % picture.width, row: at / picture.width })
    }

    passed += group.count_ones()
  }

  (whole, sample)
}

// Returns a bit for each patch, which is set if its four pixels have readings. The last row of
// patches is left out, since it touches the border.
inline fn whole_patches(picture: Picture) -> List<u32> {
  claim 32 * result.size <= (picture.height - 1) * picture.width

  Picture { width, height, depths, .. } = picture
  var groups = List.filled(((height - 2) * width).ceil_div(32), u32(0))
  for index in 0..groups.size {
    upper = depths[32 * index..][..33]
    lower = depths[32 * index + width..][..33]
    groups[index] =
      masks.bitmask_x32(k => min(min(upper[k], upper[k + 1]), min(lower[k], lower[k + 1])) != 0)
  }

  groups
}

// Cuts the numbers below `count` into equal runs, and returns one from each. The choice is the same
// on every run, but is irregular, so that it can't fall in step with a pattern such as ribs.
fn sample_ranks(count: PatchCount) -> List<Size> {
  claim result.size == min(count, sample_size)

  runs = min(count, sample_size)
  var rng = random.new(0)
  List.filled_by(runs, run => {
    (start, end) = (run * count / runs, (run + 1) * count / runs)
    start + rng.below(end - start)
  })
}

// Returns the percentage of all the scans' patches that are too steep, if that's over a quarter.
pub fn steep_percent(scans: [Census]) -> Int? { over_a_quarter(scans, each => each.steep) }

// Does the same for those that are coarse.
pub fn coarse_percent(scans: [Census]) -> Int? { over_a_quarter(scans, each => each.coarse) }

fn over_a_quarter(scans: [Census], count_in: fn(Census) -> Size) -> Int? {
  (whole, count) = (scans.sum(each => each.whole), scans.sum(each => count_in(each)))
  if 4 * count > whole { (100 * count + whole / 2) / whole } else { none }
}

// Returns the average noise of all the scans' patches, as a percentage of the gap between pixels,
// if that's enough to move the surface.
pub fn noise_percent(scans: [Census]) -> Int? {
  (patches, total) = (scans.sum(each => each.noise.patches), scans.sum(each => each.noise.total))
  if total > max_noise * patches { 100 * (total / patches) / whole_gap } else { none }
}
