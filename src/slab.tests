import ./grid { index_in_block }
import ./plain
import ./testing/scans { floor_scan, view_of, views_of }
import ./testing/scenes { any_scene }

test "no scan has a reading on a side that its own slab rules out" (seed: u64) {
  set_time_limit(120s)
  scene = any_scene(seed)
  corner = point(scene.spread, scene.spread, scene.spread)
  (low, high) = (scene.center.plus(corner.times(-1)), scene.center.plus(corner))
  for taken in scene.scans {
    views = views_of([taken], scene.voxel)
    var found = Map<Point, Sides>()
    plain.each_reading(taken, scene.voxel, low, high, (at, reading) => {
      (block, Point { x, y, z }) = at.divide(block_side)
      sides = found.get_or_insert_by(block, () => {
        var visitors: List<u32> = [0]
        find(views, block, edit visitors)?.sides() else Sides {}
      })

      index = index_in_block(x, y, z)
      expect if reading.distance < 0 { sides.inside.has(index) } else { sides.outside.has(index) }
    })
  }
}

test "no reading is on a side that a slab rules out, whichever direction is up" (
  seed: u64,
  x: i8,
  y: i8,
  z: i8,
) {
  set_time_limit(120s)
  scene = any_scene(seed)
  up = vec3(F64(x), F64(y), F64(z)).normalize() else vec3(1.0, 0.0, 0.0)
  (block, _) = scene.center.divide(block_side)
  first = block.times(block_side)
  middle = first.to_vector() + vec3(half_side, half_side, half_side)
  for index, view in views_of(scene.scans, scene.voxel) {
    window = Window.new(view, middle)
    heights = window.heights(view, middle, up, window.upcoming(view))
    last = first.plus(point(1, 1, 1).times(block_side - 1))
    plain.each_reading(scene.scans[index], scene.voxel, first, last, (at, reading) => {
      (bottom, top) = heights else panic("a scan with a reading was dropped")
      height = (at.to_vector() - middle).dot(up)
      expect if reading.distance < 0 { height <= top } else { height >= bottom }
    })
  }
}

test "a floor's slab is thin, and a scan that's far from the block is dropped" {
  var lifted = floor_scan(0.0)
  lifted.camera.pose.at.z += 50.0
  var visitors: List<u32> = [0, 1, 2]
  views = [view_of(floor_scan(0.0)), view_of(lifted), view_of(floor_scan(40.0))]
  found = find(views, point(-1, -1, 0), edit visitors) else panic("the block has readings")
  expect visitors == [0, 2]
  expect found.up.z > 0.99 and found.top - found.bottom < 0.5
}

test "a point on a slab's face may be on either side" (x: i8, y: i8, z: i8, index: grid.Index) {
  up = vec3(F64(x), F64(y), F64(z)).normalize() else vec3(1.0, 0.0, 0.0)
  height =
    (grid.position_in_block(index).to_vector() - vec3(half_side, half_side, half_side)).dot(up)
  sides = Slab { up, bottom: height, top: height }.sides()
  expect sides.inside.has(index) and sides.outside.has(index)
}
