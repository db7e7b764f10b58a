import random
import vectors { vec3 }
import ./grid { point }
import ./mesh
import ./plain { Scene }
import ./scan { Scan }
import ./scanner
import ./testing/scans { ball_scans, views_of }

fn mesh_of(views: [View], min_scans: MinScans) -> plain.Flat {
  plain.flatten(mesh.extract(fuse(views, min_scans)))
}

// The plain version asks every scan about every point of a box that's larger than the ball.
fn expect_plain_mesh(scans: [Scan], voxel: F64, min_scans: MinScans) {
  scene = Scene { scans, voxel, min_scans, center: point(0, 0, 0), spread: 24 }
  found = mesh_of(views_of(scans, voxel), min_scans)
  expect found.triangles.size > 0 and found == plain.triangulate(scene.samples())
}

test "leaving out the blocks far from the surface loses nothing" {
  var scans = ball_scans(5, each(7, 20))
  scanner.add_noise(edit scans[0], 0.4, 1)
  expect_plain_mesh(scans, 0.5, each(1, 2))
}

test "nor does it with a wide lens close up" {
  camera = scanner.aim(vec3(3.0, each(0.0, 5.0), 6.0), vec3(0.0, 0.0, 0.0), 30.0, each(6, 31), 17)
  expect_plain_mesh([scanner.capture(camera, at => at.z, at => at.length() < 12.0)], 1.0, 1)
}

test "only a layer of blocks along a floor is stored" {
  camera = scanner.aim(vec3(0.0, 0.0, 200.0), vec3(0.0, 0.0, 8.0), 60.0, 60, 60)
  field = fuse(views_of([scanner.capture(camera, at => at.z - 8.0, _ => true)]), 1)
  expect field.blocks.size == 16 and field.blocks.all(block => block.at.z == 0)
  for index, block in field.blocks { expect field.index_of(block.at) == index }
  expect field.index_of(point(0, 0, 1)) == none
}

test "the order of the scans doesn't change the surface" {
  var views = views_of(ball_scans(8, 16)), rng = random.new(u64(each(0..3)))
  before = mesh_of(views, 2)
  rng.shuffle(edit views)
  expect before.triangles.size > 0 and mesh_of(views, 2) == before
}

test "too few scans leave the field empty" {
  expect fuse(views_of(ball_scans(each(0, 1), 16)), 2).blocks.is_empty()
}

// A box around a patch once grew without limit as the lens got wider.
test "any lens and unit that a file can have give a few blocks, or a refusal" {
  focal = each("0.001", "1", "500", "1e300")
  center = each("0.5", "-3000", "1e300")
  unit = each("1e-300", "0.000001", "0.001", "1e300")
  (width, height) = each((1, 4), (4, 1), (2, 2))
  header = "P5 # lens {focal} {focal} {center} 0.5\n# pose 1 0 0 0 0 1 0 0 0 0 1 0\n# unit {unit}\n"

  // The second surface is tilted, so that it faces a ray that's far off the axis.
  right = each(u16(3000), u16(2999))
  var file = concat([header, "{width} {height} 65535\n"])
  for depth in [3000, right, 3000, right] { file.put_be16(depth) }
  placed = view.parse(file, 1.0) catch _ { return }
  expect placed.clusters.sum(cluster => cluster.blocks.count_ones()) <= 64
  _ = fuse([placed], 1)
}

test "a file with any pixels, and any byte damaged, is fused or refused" (
  pixels: List<u16>,
  width: u8,
  place: u16,
  byte: u8,
) {
  columns = 1 + Int(width) % 5
  rows = max(pixels.size.ceil_div(columns), 1)
  var file = concat([
    "P5 # lens 900 900 2 2\n# pose 1 0 0 0 0 1 0 0 0 0 1 0\n# unit 0.01\n",
    "{columns} {rows} 65535\n",
  ])

  for at in 0..columns * rows { file.put_be16(pixels.get(at) else 0) }
  file[Int(place) % file.size] = byte
  placed = view.parse(file, 1.0) catch _ { return }
  _ = mesh.extract(fuse([placed], 1))
}

test "a scan whose unit is almost nothing has a surface at its scanner, as in the plain version" {
  camera = scanner.aim(vec3(0.0, 0.0, 1.5), vec3(0.0, 0.0, -10.0), 2.0, 400, 400)
  odd = Scan { camera, unit: each(1e-30, 1e-300, 5e-324), depths: List.filled(400 * 400, u16(9)) }
  floor = scanner.capture(
    scanner.aim(vec3(0.0, 0.0, 99.0), vec3(0.0, 0.0, 0.0), 20.0, 20, 20),
    at => at.z + 2.5,
    _ => true,
  )
  expect_plain_mesh([odd, floor], 2.0, 1)
}
