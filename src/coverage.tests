import ./plain
import ./testing/scans { floor_scan, view_of, views_of }
import ./testing/scenes { any_scene }

fn blocks_of(clusters: [Cluster]) -> Set<Point> {
  var blocks = Set<Point>()
  for cluster in clusters {
    for bit in 0..64 {
      if (cluster.blocks >> bit) & 1 == 1 { blocks.add(block_in(cluster.at, bit)) }
    }
  }

  blocks
}

test "every point that a scan has a reading for is in one of its blocks" (seed: u64) {
  set_time_limit(120s)
  scene = any_scene(seed)
  corner = point(scene.spread, scene.spread, scene.spread)
  (low, high) = (scene.center.plus(corner.times(-1)), scene.center.plus(corner))
  blocks = blocks_of(views_of(scene.scans, scene.voxel)[0].clusters)
  plain.each_reading(scene.scans[0], scene.voxel, low, high, (at, _) => {
    expect blocks.has(block_of(at.to_vector()))
  })
}

test "a set has the blocks of its boxes, even once they've left its cache" (boxes: List<[i8; 3]>) {
  var set = BlockSet {}, expected = Set<Point>()
  for index, [x, y, z] in boxes {
    low = point(x, y, z)
    high = low.plus(point(index % 6, index % 5, index % 7))
    set.add_box(low, high)
    grid.each_point(low, high, at => expected.add(at))
  }

  clusters = set.into_clusters()
  expect blocks_of(clusters) == expected
  expect Set.of(clusters.map(cluster => cluster.at)).size == clusters.size
}

test "the space between a near edge and what's far behind it isn't covered" {
  var floor = floor_scan(0.0)
  for index in 0..floor.depths.size {
    if index % 24 < 11 { floor.depths[index] *= 4 }
  }

  heights = blocks_of(view_of(floor).clusters).keys().map(block => block.z * block_side)
  expect heights.any(z => z > -32) and heights.any(z => z < -568)
  expect heights.all(z => z > -32 or z < -568)
}

test "a scanner beyond the grid's reach is refused" {
  expect view_of(floor_scan(0.0), 0.006) fails OutOfReach {}
}

test "a surface is refused just when its band goes beyond the grid's reach" {
  var floor = floor_scan(0.0)
  floor.camera.pose.at.z = -31_796.5
  _ = view_of(floor)
  floor.camera.pose.at.z = -31_797.0
  expect view_of(floor) fails OutOfReach {}
}
