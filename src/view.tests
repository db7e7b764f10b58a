import ./scanner

// A scan of the floor z = 0 around the origin, from 200 mm away and this many degrees off vertical.
fn floor_scan(degrees: F64) -> Scan {
  eye = vec3(0.6, 0.8, 0.0) * degrees.to_radians().sin()
    + vec3(0.0, 0.0, degrees.to_radians().cos())
  scanner.capture(scanner.aim(eye * 200.0, Vec3.zero(), 24.0, 24, 20), at => at.z, _ => true)
}

fn View.facings(self) -> List<i32> { @pixels[..@camera.width * @camera.height].map(facing_of) }

fn View.reading(self, at: Point) -> Reading {
  (distances, weights) = @measure_layer(at)
  Reading { distance: distances[0], weight: weights[0] }
}

test "a reading is the distance to the surface, even from a slanted scan" {
  view = View.new(floor_scan(each(0.0, 30.0, 60.0)), 1.0)
  grid.each_point(point(-1, -1, -2), point(1, 1, 2), at => {
    reading = view.reading(at)
    expect reading.weight > 0
    expect (Int(reading.distance) - at.z * steps_per_voxel).abs() <= steps_per_voxel / 16
  })
}

test "each point of a block gets its own reading" {
  view = View.new(floor_scan(30.0), 1.0)
  block = point(-1, 0, each(-1, 0))
  var tallies = [Tally.new(); block_volume]
  view.measure(block, edit tallies)
  for index, tally in tallies {
    at = block.times(block_side).plus(grid.position_in_block(index))
    expect tally == Tally.new().plus(view.reading(at))
  }
}

test "a scan says nothing far from its surface, out of its sight or behind its back" {
  view = View.new(floor_scan(0.0), 1.0)
  at = each(point(0, 0, 4), point(0, 0, -4), point(20, 0, 0), point(0, -20, 0), point(0, 0, 400))
  expect view.reading(at).weight == 0
  expect view.reading(point(0, 0, 200)).weight == 0  // This is where the scanner is.
}

test "a slanted reading, or one from behind the surface, weighs less" {
  above = View.new(floor_scan(0.0), 1.0)
  slanted = View.new(floor_scan(60.0), 1.0)
  full = above.reading(point(0, 0, 1)).weight
  expect (F64(slanted.reading(point(0, 0, 1)).weight) / F64(full)).is_near(0.5, 0.02)
  expect above.reading(point(0, 0, -2)).weight == full / 32
}

test "a glancing scan is no evidence" {
  expect View.new(floor_scan(80.0), 1.0).facings().all(facing => facing == 0)
}

test "pixels that are more than 8 voxels apart are no evidence" {
  expect View.new(floor_scan(0.0), 0.13).facings().any(facing => facing > 0)
  expect View.new(floor_scan(0.0), 0.12).facings().all(facing => facing == 0)
}

test "a missing or stray pixel spoils the four patches around it, and no others" {
  var scan = floor_scan(0.0)
  scan.depths[5 * 24 + 7] = each(0, 9000, 11_000)
  view = View.new(scan, 1.0)
  for patch, facing in view.facings() {
    (row, column) = (patch / 24, patch % 24)
    is_last = row == 19 or column == 23
    expect (facing == 0) == (is_last or (4 <= row <= 5 and 6 <= column <= 7))
  }
}

test "a scanner beyond the grid's reach is refused" {
  expect View.new(floor_scan(0.0), 0.006) fails OutOfReach {}
}

test "so is a surface beyond it" {
  var scan = floor_scan(0.0)
  scan.camera.pose.at.z = -31_700.0
  _ = View.new(scan, 1.0)
  scan.camera.pose.at.z = -31_900.0
  expect View.new(scan, 1.0) fails OutOfReach {}
}
