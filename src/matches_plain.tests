// Tests that the program gives exactly the mesh of the plain version, in plain.tests.
import random
import vectors { Vec3, vec3 }
import ./bounds { Bounds, everywhere }
import ./field
import ./grid { point }
import ./mesh
import ./plain { Scene }
import ./sample
import ./scan { Scan }
import ./scanner
import ./testing/chance { any_direction }
import ./testing/meshes { flatten }
import ./testing/scans { ball_scans, level_rig, spiral, views_of }
import ./testing/scenes { any_bounds, any_scene }
import ./testing/shapes { distance_to_slotted_plate }

// Compares the two within each of the boxes, and returns how many triangles that came to.
fn expect_plain_mesh(scene: Scene, boxes: [Bounds] = [everywhere]) -> Size {
  (views, samples) = (views_of(scene.scans, scene.voxel), scene.samples())
  boxes.sum(faces => {
    found = flatten(mesh.extract(field.fuse(views, scene.min_scans, faces)))
    expect found == plain.triangulate_cubes(samples, plain.cut_cubes(samples, faces))
    found.triangles.size
  })
}

// A plate with a slot, near the corner where eight blocks meet, so that its air is at their
// borders.
fn slotted_scene(seed: u64) -> Scene {
  var rng = random.new(seed)
  middle = any_direction(edit rng) - vec3(0.5, 0.5, 0.5)
  (turn, scale) = (rng.below(3), 0.7 + 0.6 * rng.float())
  scans = level_rig(36, 0.5).scan(spiral(24), at => {
    Vec3 { x, y, z } = (at - middle) / scale
    turned = [vec3(x, y, z), vec3(y, z, x), vec3(z, x, y)][turn]
    distance_to_slotted_plate(turned, 5.0, 7.0) * scale
  })

  Scene { scans, voxel: 1.0, min_scans: 2, spread: 18 }
}

test "awkward scans give the plain version's mesh" (seed: u64) {
  set_time_limit(120s)
  _ = expect_plain_mesh(any_scene(seed))
}

test "a box leaves just those of the plain version's cubes that are within it" (seed: u64) {
  set_time_limit(120s)
  scene = any_scene(seed)
  _ = expect_plain_mesh(scene, [any_bounds(scene, seed)])
}

// In scene 22, a point is false metal only because of a neighbor that's beyond one of the boxes.
test "a slot loses the plain version's false metal, wherever a box's faces are" {
  set_time_limit(120s)
  scene = slotted_scene(u64(each(12..24)))
  var boxes: List<Bounds> = [everywhere]
  for axis in [point(1, 0, 0), point(0, 1, 0), point(0, 0, 1)] {
    for plane in -2..=1 {
      boxes.push(Bounds {
        low: point(-4, -4, -4).plus(axis.times(plane + 4)),
        high: point(4, 4, 4),
      })

      boxes.push(Bounds {
        low: point(-4, -4, -4),
        high: point(4, 4, 4).plus(axis.times(plane - 4)),
      })
    }
  }

  _ = expect_plain_mesh(scene, boxes)
}

test "the sample cover gives the plain version's mesh" {
  set_time_limit(120s)
  scans = List.filled_by(6, index => sample.cover_scan(index, 6, 120))
  expect expect_plain_mesh(Scene { scans, voxel: 6.0, min_scans: 2, spread: 40 }) > 10_000
}

test "hundreds of scans of one place, whose sums outgrow 32 bits, give the plain version's mesh" {
  set_time_limit(120s)
  camera = scanner.aim(vec3(0.0, 0.0, 100.0), Vec3.zero(), 3.0, 4, 4)
  near = scanner.capture(camera, at => at.z - 1.9, _ => true)
  far = scanner.capture(camera, at => at.z + 1.9, _ => true)
  scans = List.filled(700, far) + List.filled(20, near)
  expect expect_plain_mesh(Scene { scans, voxel: 1.0, min_scans: 2, spread: 7 }) > 0
}

test "leaving out the blocks far from the surface loses nothing" {
  var scans = ball_scans(5, each(7, 20))
  scanner.add_noise(edit scans[0], 0.4, 1)
  expect expect_plain_mesh(Scene { scans, voxel: 0.5, min_scans: each(1, 2), spread: 24 }) > 0
}

test "leaving out blocks loses nothing with a wide lens close up" {
  camera = scanner.aim(vec3(3.0, each(0.0, 5.0), 6.0), vec3(0.0, 0.0, 0.0), 30.0, each(6, 31), 17)
  scans = [scanner.capture(camera, at => at.z, at => at.length() < 12.0)]
  expect expect_plain_mesh(Scene { scans, voxel: 1.0, min_scans: 1, spread: 24 }) > 0
}

test "a scan whose unit is almost nothing has a surface at its scanner, as in the plain version" {
  camera = scanner.aim(vec3(0.0, 0.0, 1.5), vec3(0.0, 0.0, -10.0), 2.0, 400, 400)
  odd = Scan { camera, unit: each(1e-30, 1e-300, 5e-324), depths: List.filled(400 * 400, u16(9)) }
  floor = scanner.capture(
    scanner.aim(vec3(0.0, 0.0, 99.0), vec3(0.0, 0.0, 0.0), 20.0, 20, 20),
    at => at.z + 2.5,
    _ => true,
  )
  expect expect_plain_mesh(Scene { scans: [odd, floor], voxel: 2.0, min_scans: 1, spread: 24 }) > 0
}
