import ./shapes { floor_scan, view_of }

fn View.reading(self, at: Point) -> Reading {
  (distances, weights) = @measure_layer(at)
  Reading { distance: distances[0], weight: weights[0] }
}

test "a reading is the distance to the surface, even from a slanted scan" {
  view = view_of(floor_scan(each(0.0, 30.0, 60.0)), 1.0)
  grid.each_point(point(-1, -1, -2), point(1, 1, 2), at => {
    reading = view.reading(at)
    expect reading.weight > 0
    expect (Int(reading.distance) - at.z * steps_per_voxel).abs() <= steps_per_voxel / 16
  })
}

test "each point of a block gets its own reading" {
  view = view_of(floor_scan(30.0), 1.0)
  block = point(-1, 0, each(-1, 0))
  var tallies = [Tally.new(); block_volume]
  view.measure(block, edit tallies)
  for index, tally in tallies {
    at = block.times(block_side).plus(grid.position_in_block(index))
    expect tally == Tally.new().plus(view.reading(at))
  }
}

test "a scan says nothing far from its surface, out of its sight or behind its back" {
  view = view_of(floor_scan(0.0), 1.0)
  at = each(point(0, 0, 4), point(0, 0, -4), point(20, 0, 0), point(0, -20, 0), point(0, 0, 400))
  expect view.reading(at).weight == 0
  expect view.reading(point(0, 0, 200)).weight == 0  // This is where the scanner is.
}

test "a slanted reading, or one from behind the surface, weighs less" {
  above = view_of(floor_scan(0.0), 1.0)
  slanted = view_of(floor_scan(60.0), 1.0)
  full = above.reading(point(0, 0, 1)).weight
  expect (F64(slanted.reading(point(0, 0, 1)).weight) / F64(full)).is_near(0.5, 0.02)
  expect above.reading(point(0, 0, -2)).weight == full / 32
}
