import vectors { vec3 }
import ./plain
import ./scan { Scan }
import ./testing/chance { one_of }
import ./testing/scans { level_rig, scan_of, spiral, views_of }
import ./testing/shapes { distance_to_ball, distance_to_box }

fn census_of(taken: Scan, voxel: F64 = 1.0) -> Census { views_of([taken], voxel)[0].census }

// Next to its neighbors, this is far too steep.
fn rough(column: Int, row: Int) -> Int { 10_000 + 100 * ((column + row) % 2) }

test "a large scan's steep share is nearly right, for any pattern and however few its readings" (
  seed: u64,
) {
  set_time_limit(120s)
  var rng = random.new(seed)
  (width, height) = (one_of(edit rng, [65, 200, 257]), one_of(edit rng, [65, 200, 257]))
  (period, share) = (one_of(edit rng, [4, 8, 16, 32, 300]), rng.float())
  (is_across, margin) = (rng.chance(0.5), one_of(edit rng, [2, 10, 300]))
  taken = scan_of(width, height, (column, row) => {
    if min(column, row) >= margin { return 0 }

    along = if is_across { row } else { column }
    if F64(along % period) < share * F64(period) { rough(column, row) } else { 10_000 }
  })

  (whole, steep) = plain.count_patches(taken)
  found = census_of(taken)
  expect found.whole == whole
  expect (found.steep - steep).abs() <= if whole <= 2048 { 0 } else { whole / 20 }
}

test "a patch isn't steep for being too wide, and a steep one that's too wide still counts" {
  voxel = each(1.0, 0.01)
  expect census_of(scan_of(5, 5, (_, _) => 10_000), voxel) is Census { whole: 16, steep: 0, .. }
  expect census_of(scan_of(5, 5, rough), voxel) is Census { whole: 16, steep: 16, .. }
}

test "the steep share is of all the scans' patches together, and has to be over a quarter" {
  small = Census { whole: 100, steep: 100 }
  expect steep_percent([small]) == 100
  expect steep_percent([small, Census { whole: 299, steep: 0 }]) == 25
  expect steep_percent([small, Census { whole: 300, steep: 0 }]) == none
  expect steep_percent([Census { whole: 0, steep: 0 }]) == none
}

test "a patch is coarse only past 1.25 voxels, and still counts if it's dropped" {
  (voxel, depth, coarse) =
    each((0.1, 12_500, 0), (0.1, 12_501, 16), (0.08, 10_000, 0), (0.01, 10_000, 16))
  expect census_of(scan_of(5, 5, (_, _) => depth), voxel).coarse == coarse
  expect census_of(scan_of(5, 5, rough), 0.05) is Census { whole: 16, steep: 16, coarse: 16, .. }
}

test "a large scan's share of coarse patches is nearly right" {
  taken = scan_of(300, 200, (x, y) => 10_000 + x + 2 * y)
  voxel = each(0.081, 0.082, 0.084)
  expect (census_of(taken, voxel).coarse - plain.count_coarse(taken, voxel)).abs() < 299 * 199 / 50
}

fn noise_in(scans: [Scan]) -> Int? { noise_percent(scans.map(taken => census_of(taken))) }

// Its pixels are 10 steps apart.
fn floor_with_noise(side: scan.Side, deviation_at: fn(Int) -> F64) -> Scan {
  var rng = random.new(u64(side))
  scan_of(side, side, (x, _) => 10_000 + (deviation_at(x) * rng.normal()).round().to_int_clamped())
}

test "the noise is of all the scans' patches together, wherever in a scan it is" {
  deviation = each(8.0, 14.0)
  (small, large) = (floor_with_noise(30, _ => 5.0), floor_with_noise(200, _ => 5.0))
  expect noise_in([small]) is some(45..=55) and noise_in([large]) is some(45..=55)
  expect noise_in([small, floor_with_noise(200, _ => 0.0)]) == none
  expect noise_in([large, floor_with_noise(30, _ => 0.0), floor_with_noise(31, _ => 0.0)])
    is not none
  expect noise_in([floor_with_noise(200, x => if x < 100 { 0.0 } else { deviation })]) is not none
  expect noise_in([]) == none and noise_in([floor_with_noise(2, _ => 9.0)]) == none
}

test "clean spots between noisy ones don't hide the noise" {
  var rng = random.new(0)
  expect noise_in([
    scan_of(200, 200, (x, y) => {
      if x % 10 < 4 and y % 10 < 4 {
        10_000
      } else {
        10_000 + (4.0 * rng.normal()).round().to_int_clamped()
      }
    }),
  ]) is not none
}

test "a few stray pixels aren't noise" {
  var rng = random.new(0)
  expect noise_in([scan_of(99, 99, (_, _) => if rng.chance(0.02) { 30_000 } else { 10_000 })])
    == none
}

test "the curves and edges of a part that's only a few pixels across aren't noise" {
  (gap, is_ball) = (each(0.5, 1.0, 1.5, 2.0, 3.0, 4.0), each(true, false))
  scans = level_rig(44, gap).scan(spiral(24), at => {
    if is_ball { distance_to_ball(at) } else { distance_to_box(at, vec3(6.0, 5.0, 4.0)) }
  })

  expect noise_in(scans) == none
}
