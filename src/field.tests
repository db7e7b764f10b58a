import random
import vectors { vec3 }
import ./grid { point }
import ./mesh
import ./scanner
import ./testing/meshes { Flat, flatten }
import ./testing/scans { ball_scans, views_of }

fn mesh_of(views: [View], min_scans: MinScans) -> Flat {
  flatten(mesh.extract(fuse(views, min_scans)))
}

test "only a layer of blocks along a floor is stored" {
  camera = scanner.aim(vec3(0.0, 0.0, 200.0), vec3(0.0, 0.0, 8.0), 60.0, 60, 60)
  field = fuse(views_of([scanner.capture(camera, at => at.z - 8.0, _ => true)]), 1)
  expect field.blocks.size == 16 and field.blocks.all(block => block.at.z == 0)
  for index, block in field.blocks { expect field.index_of(block.at) == index }
  expect field.index_of(point(0, 0, 1)) == none
}

test "the order of the scans doesn't change the surface" {
  var views = views_of(ball_scans(8, 16)), rng = random.new(u64(each(0..3)))
  before = mesh_of(views, 2)
  rng.shuffle(edit views)
  expect before.triangles.size > 0 and mesh_of(views, 2) == before
}

test "too few scans leave the field empty" {
  expect fuse(views_of(ball_scans(each(0, 1), 16)), 2).blocks.is_empty()
}

// A box around a patch once grew without limit as the lens got wider.
test "any lens and unit that a file can have give a few blocks, or a refusal" {
  focal = each("0.001", "1", "500", "1e300")
  center = each("0.5", "-3000", "1e300")
  unit = each("1e-300", "0.000001", "0.001", "1e300")
  (width, height) = each((1, 4), (4, 1), (2, 2))
  header = "P5 # lens {focal} {focal} {center} 0.5\n# pose 1 0 0 0 0 1 0 0 0 0 1 0\n# unit {unit}\n"

  // The second surface is tilted, so that it faces a ray that's far off the axis.
  right = each(u16(3000), u16(2999))
  var file = concat([header, "{width} {height} 65535\n"])
  for depth in [3000, right, 3000, right] { file.put_be16(depth) }
  placed = view.parse(file, 1.0) catch _ { return }
  expect placed.clusters.sum(cluster => cluster.blocks.count_ones()) <= 64
  _ = fuse([placed], 1)
}

test "a file with any pixels, and any byte damaged, is fused or refused" (
  pixels: List<u16>,
  width: u8,
  place: u16,
  byte: u8,
) {
  columns = 1 + Int(width) % 5
  rows = max(pixels.size.ceil_div(columns), 1)
  var file = concat([
    "P5 # lens 900 900 2 2\n# pose 1 0 0 0 0 1 0 0 0 0 1 0\n# unit 0.01\n",
    "{columns} {rows} 65535\n",
  ])

  for at in 0..columns * rows { file.put_be16(pixels.get(at) else 0) }
  file[Int(place) % file.size] = byte
  placed = view.parse(file, 1.0) catch _ { return }
  _ = mesh.extract(fuse([placed], 1))
}
