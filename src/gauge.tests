import ./grid { point, position_in_block }
import ./plain
import ./tally { unknown }
import ./testing/scans { floor_scan, scan_of, view_of, views_of }
import ./testing/scenes { any_scene }

// Measures the place that's `lift` above a point of the grid.
fn subtotal_at(view: View, at: Point, lift: F32 = 0.0) -> Subtotal {
  z = F32(at.z) + lift
  var groups = [Group { xs: [F32(at.x); lanes], ys: [F32(at.y); lanes], zs: [z; lanes] }]
  add_readings([view], [0], edit groups)
  groups[0].subtotal(0)
}

fn weight_at(view: View, at: Point) -> Int { subtotal_at(view, at).get(:weight) }

test "a reading is the distance to the surface, even from a slanted scan" {
  view = view_of(floor_scan(each(0.0, 30.0, 60.0)))
  grid.each_point(point(-1, -1, -2), point(1, 1, 2), at => {
    sums = subtotal_at(view, at, 0.125)
    expect sums.get(:weight) > 0
    expect (sums.get(:weighted_distance) / sums.get(:weight) - (at.z * steps_per_voxel + 32)).abs()
      <= steps_per_voxel / 16
  })
}

test "each chosen point of a block gets the plain version's sample and anchor" (
  seed: u64,
  gap: u8,
) {
  set_time_limit(120s)
  scene = any_scene(seed)
  (block, _) = scene.center.divide(block_side)
  indexes = List.filled_by(block_volume, index => index).filter(index => index % (gap % 7 + 1) == 0)
  var chosen = PointSet {}
  for index in indexes { chosen.add(index) }

  views = views_of(scene.scans, scene.voxel)
  visitors = List.filled_by(views.size, index => u32(index))
  evidence = scene.evidence()
  Survey { samples, anchored } = measure(views, visitors, block, chosen, scene.min_scans)
  expect samples.size == indexes.size and chosen.has_all(anchored)
  for rank, index in indexes {
    if evidence.get(block.times(block_side).plus(position_in_block(index))) is some(readings) {
      expect samples[rank] == plain.sample_of(readings)
      expect anchored.has(index) == plain.is_anchored(readings)
    } else {
      expect samples[rank] == unknown
    }
  }
}

test "a scan says nothing far from its surface, out of its sight or behind its back" {
  view = view_of(floor_scan(0.0))
  at = each(point(0, 0, 4), point(0, 0, -3), point(20, 0, 0), point(0, -20, 0), point(0, 0, 400))
  expect weight_at(view, at) == 0
  expect weight_at(view, point(0, 0, 200)) == 0  // This is where the scanner is.
}

test "a slanted reading, or one from behind the surface, weighs less" {
  above = view_of(floor_scan(0.0))
  slanted = view_of(floor_scan(60.0))
  full = weight_at(above, point(0, 0, 1))
  expect (F64(weight_at(slanted, point(0, 0, 1))) / F64(full)).is_near(0.5, 0.02)
  expect weight_at(above, point(0, 0, -1)) == full / 2
  expect subtotal_at(above, point(0, 0, -2), 0.125).get(:weight) == 1
}

test "each scan casts the plain version's vote on each chosen point" (seed: u64, gap: u8) {
  set_time_limit(120s)
  scene = any_scene(seed)
  (block, _) = scene.center.divide(block_side)
  var chosen = PointSet {}, points = List<Point>()
  for index in 0..block_volume by Int(gap) % 7 + 1 {
    chosen.add(index)
    points.push(block.times(block_side).plus(position_in_block(index)))
  }

  expect poll(views_of(scene.scans, scene.voxel), block, chosen)
    == scene.scans.map(taken => points.map(at => plain.vote(taken, scene.voxel, at)))
}

fn vote_at(taken: scan.Scan, at: Point) -> Vote {
  (block, Point { x, y, z }) = at.divide(block_side)
  var chosen = PointSet {}
  chosen.add(grid.index_in_block(x, y, z))
  poll([view_of(taken)], block, chosen)[0][0]
}

test "a scan is against a point from 3 voxels in front of its surface, all the way to the scanner" {
  floor = scan_of(4, 4, (_, _) => 10_000)
  for z in [1, 50, 97] { expect vote_at(floor, point(10, 20, z)) == :against }
  for z in [98, 100, 101] { expect vote_at(floor, point(10, 20, z)) == :in_favor }
  for z in [-50, 0, 102, 500] { expect vote_at(floor, point(10, 20, z)) == :abstain }
  expect vote_at(floor, point(11, 20, 50)) == :abstain
}

test "a pixel with no reading, or a patch that's too steep or too wide, has no vote" {
  var floor = scan_of(4, 4, (_, _) => 10_000)
  match each(0..3) {
    0 => floor.depths[5] = 0
    1 => floor.depths[5] = 10_100
    else => floor.camera.lens.focal_x = 12.0
  }

  expect vote_at(floor, point(10, 20, each(50, 100))) == :abstain
}
