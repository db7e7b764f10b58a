import sim
import tasks
import ./block { Block, Sides }
import ./grid { PointSet }
import ./plain
import ./testing/fields { field_from, tangle }
import ./testing/meshes { Flat, flatten, map_three }

fn sides_of(flat: Flat) -> List<(Size, Size)> {
  flat.triangles.flat_map(([a, b, c]) => [(a, b), (b, c), (c, a)])
}

fn open_sides(flat: Flat) -> List<(Size, Size)> {
  all = Set.of(sides_of(flat))
  sides_of(flat).filter(((from, to)) => not all.has((to, from)))
}

// The plain version knows nothing of blocks. It gives each triangle its own three positions.
fn plain_triangles(samples: Map<Point, Sample>) -> List<[Point; 3]> {
  samples.keys()
    .flat_map(cube => plain.triangles_in(samples, cube))
    .map(triangle => map_three(triangle, edge => plain.position_on(samples, edge)))
}

test "blocks make the same triangles as one whole grid" (seed: u64) {
  samples = tangle(seed, 2)
  flat = flatten(extract(field_from(samples)))
  found = flat.triangles.map(triangle => map_three(triangle, number => flat.vertices[number]))
  expected = plain_triangles(samples)
  expect found.size == expected.size and Set.of(found) == Set.of(expected)
}

test "blocks that the surface fills make the same triangles as one whole grid" {
  samples = tangle(u64(each(0..4)), 9)
  flat = flatten(extract(field_from(samples)))
  found = flat.triangles.map(triangle => map_three(triangle, number => flat.vertices[number]))
  expected = plain_triangles(samples)
  expect found.size == expected.size and Set.of(found) == Set.of(expected)
}

test "the vertices, triangles and rim are in the plain version's order" (seed: u64) {
  samples = tangle(seed, 2, point(each(0, -3), 1, 0))
  expect flatten(extract(field_from(samples))) == plain.triangulate(samples)
}

test "the triangles are the same by position as by number" (seed: u64) {
  mesh = extract(field_from(tangle(seed, 2)))
  flat = flatten(mesh)
  var placed = List<[Point; 3]>()
  for index in 0..mesh.piece_count() { mesh.each_placed_triangle(index, each => placed.push(each)) }
  expect placed == flat.triangles.map(each => map_three(each, number => flat.vertices[number]))
}

test "nothing is there twice, is left unused or has no area" (seed: u64) {
  flat = flatten(extract(field_from(tangle(seed, 2))))
  expect Set.of(flat.vertices).size == flat.vertices.size
  expect Set.of(sides_of(flat)).size == 3 * flat.triangles.size
  expect Set.of(flat.triangles.flat_map(triangle => triangle)).size == flat.vertices.size
  for triangle in flat.triangles {
    [a, b, c] = map_three(triangle, number => flat.vertices[number].to_vector())
    expect (b - a).cross(c - a).length() > 0.0
  }
}

test "the rim is every side that only one triangle has" (seed: u64) {
  mesh = extract(field_from(tangle(seed, 2)))
  flat = flatten(mesh)
  rim = mesh.rim()
  expect rim.map(edge => (edge.from.number, edge.to.number)).sorted() == open_sides(flat).sorted()
  for edge in rim {
    expect [edge.from, edge.to, edge.opposite].all(it => flat.vertices[it.number] == it.position)
  }
}

test "where the evidence is whole, the mesh has no cracks" (seed: u64) {
  // The tangle's gaps are filled, and it's wrapped in points that are outside.
  inner = tangle(seed, 2)
  var samples = Map<Point, Sample>()
  grid.each_point(point(-3, -3, -3), point(3, 3, 3), at => { samples[at] = inner.get(at) else 50 })
  mesh = extract(field_from(samples))
  expect mesh.triangle_count > 0 and open_sides(flatten(mesh)).is_empty()
  expect mesh.rim().is_empty()
}

// A floor in one block, whose points all have their sides. `skipped` is left unmeasured.
fn floor_without(skipped: Point) -> Field {
  var sides = Sides {}, points = PointSet {}, samples = List<Sample>()
  for index in 0..grid.block_volume {
    at = grid.position_in_block(index)
    if at.z < 4 { sides.inside.add(index) } else { sides.outside.add(index) }
    if at != skipped {
      points.add(index)
      samples.push(if at.z < 4 { -100 } else { 100 })
    }
  }

  var block = Block.new(point(0, 0, 0), sides)
  block.record(points, samples)
  Field.new([block])
}

test "no vertex is placed from a sample that was never measured" {
  sim.allow_panics(1)
  expect flatten(extract(floor_without(point(5, 5, 9)))).vertices.size > 0

  // These are far from the rim, whose vertices are placed by other code.
  field = floor_without(point(5, 5, each(3, 4)))
  expect tasks.isolated(() => flatten(extract(field))) fails tasks.StopReport { .. }
}

test "no triangle is made from a corner whose side is only a guess" {
  sim.allow_panics(1)
  field = floor_without(point(5, 5, each(3, 4)))
  expect tasks.isolated(() => extract(field).triangle_count) fails tasks.StopReport { .. }
}

test "the samples are checked again where each vertex is placed" {
  sim.allow_panics(1)

  // Edge 1 goes from the piece's first point to its second.
  var samples = [i32(-5); span * span * span]
  samples[1] = 5
  expect samples_at_ends([u16(1); lanes], samples).1 == [5; lanes]
  samples[1] = each(i32(unknown), -5)
  expect tasks.isolated(() => samples_at_ends([u16(1); lanes], samples)) fails tasks.StopReport {
    ..,
  }
}
