import ./plain { one_of }
import ./shapes { picture_of, scan_of }

// Next to its neighbors, this is far too steep.
fn rough(column: Int, row: Int) -> Int { 10_000 + 100 * ((column + row) % 2) }

test "a large scan's share is nearly right, whatever its pattern and however few its readings" (
  seed: u64,
) {
  set_time_limit(120s)
  var rng = random.new(seed)
  (width, height) = (one_of(edit rng, [65, 200, 257]), one_of(edit rng, [65, 200, 257]))
  (period, share) = (one_of(edit rng, [4, 8, 16, 32, 300]), rng.float())
  (is_across, margin) = (rng.chance(0.5), one_of(edit rng, [2, 10, 300]))
  taken = scan_of(width, height, (column, row) => {
    if min(column, row) >= margin { return 0 }

    along = if is_across { row } else { column }
    if F64(along % period) < share * F64(period) { rough(column, row) } else { 10_000 }
  })

  (whole, steep) = plain.count_patches(taken)
  found = Census.new(picture_of(taken))
  expect found.whole == whole
  expect (found.steep - steep).abs() <= if whole <= 2048 { 0 } else { whole / 20 }
}

test "a patch isn't steep for being too wide, and a steep one that's too wide still counts" {
  voxel = each(1.0, 0.01)
  expect Census.new(picture_of(scan_of(5, 5, (_, _) => 10_000), voxel))
    == Census { whole: 16, steep: 0 }
  expect Census.new(picture_of(scan_of(5, 5, rough), voxel)) == Census { whole: 16, steep: 16 }
}

test "the share is of all the scans' patches together, and has to be over a quarter" {
  small = Census { whole: 100, steep: 100 }
  expect percent_to_warn_of([small]) == 100
  expect percent_to_warn_of([small, Census { whole: 299, steep: 0 }]) == 25
  expect percent_to_warn_of([small, Census { whole: 300, steep: 0 }]) == none
  expect percent_to_warn_of([Census { whole: 0, steep: 0 }]) == none
}
