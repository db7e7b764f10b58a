import random
import vectors { vec3 }
import ./bounds { everywhere }
import ./mesh
import ./plain { Scene }
import ./testing/chance { any_direction, one_of }
import ./testing/meshes { Flat, flatten, map_three }
import ./testing/scans { bench_scans, spiral, views_of }
import ./testing/scenes { any_bounds, any_scene }
import ./testing/shapes { Brick }

// Awkward scans, some of which are repeated from a pose that's right or is well off.
fn disputed_scene(seed: u64) -> Scene {
  var scene = any_scene(seed), rng = random.new(seed +% 1)
  for _ in 0..1 + rng.below(3) {
    var again = scene.scans[rng.below(2)]
    again.camera.pose.at += any_direction(edit rng) * one_of(edit rng, [0.1, 5.0])
    scene.scans.push(again)
  }

  // The first scan gets a false skin in the air, which its own copies may tie with or outvote.
  ahead = scene.scans[0].camera.pose.linear.z
  for k in 0..2 * scene.min_scans - Int(rng.chance(0.25)) {
    var again = scene.scans[0]
    again.camera.pose.at += any_direction(edit rng) * 0.2
    if k < scene.min_scans { again.camera.pose.at -= ahead * 5.0 }
    scene.scans.push(again)
  }

  scene.spread = 36
  scene
}

fn triangles_of(flat: Flat) -> Set<[grid.Point; 3]> {
  Set.of(flat.triangles.map(triangle => map_three(triangle, number => flat.vertices[number])))
}

test "carving gives the plain version's scores and mesh, which is part of the whole one" (
  seed: u64,
  has_box: Bool,
) {
  set_time_limit(120s)
  scene = disputed_scene(seed)
  faces = if has_box { any_bounds(scene, seed) } else { everywhere }
  views = views_of(scene.scans, scene.voxel)
  var fused = field.fuse(views, scene.min_scans, faces)
  scores = carve(edit fused, views)
  found = flatten(mesh.extract(fused))

  samples = scene.samples()
  cubes = plain.cut_cubes(samples, faces)
  votes = scene.votes(samples, cubes)
  expect found == plain.triangulate_cubes(samples, plain.standing(cubes, votes))
  expect scores == List.filled_by(views.size, index => plain.score_of(votes, index))

  whole = flatten(mesh.extract(field.fuse(views, scene.min_scans)))
  expect triangles_of(whole).has_all(triangles_of(found))
}

// Carves clean scans of a block that's about 10 mm across. Returns how far each outvoted point is
// outside the block, and the scans' scores.
fn carve_small_brick(seed: u64) -> (List<F64>, List<Score>) {
  var rng = random.new(seed)
  corner = vec3(4.0 + 2.0 * rng.float(), 4.0 + 2.0 * rng.float(), 6.0 + 4.0 * rng.float())
  center = vec3(rng.float(), rng.float(), 0.0)
  brick = Brick { center, corner, turn: if rng.chance(0.5) { 0.0 } else { rng.float() } }
  count = one_of(edit rng, [12, 16, 24])
  views = views_of(bench_scans(spiral(count, 0.1), 48, 24.0, at => brick.distance(at)))

  whole = field.fuse(views, 2)
  var carved = copy whole, distances = List<F64>()
  scores = carve(edit carved, views)
  for k, block in whole.blocks {
    block.sides().inside.without(carved.blocks[k].sides().inside).each_ranked((index, _) => {
      at = block.at.times(grid.block_side).plus(grid.position_in_block(index)).to_vector()
      distances.push(min(brick.distance(at), at.z))
    })
  }

  (distances, scores)
}

test "clean scans never outvote a point that's really in a block or its bench" (seed: u64) {
  set_time_limit(120s)
  expect carve_small_brick(seed).0.all(distance => distance > 0.0)
}

// README.md gives this limit. Three slanted scans take the air behind an edge for metal,
// and four see past the edge to the bench.
test "clean scans can outvote a bulge beside a sharp edge, and lose over 1% on a small block" {
  expect carve_small_brick(3).0 is [distance] and distance.is_near(0.33, 0.01)
  expect carve_small_brick(27).1.any(each => 100 * each.lost > each.votes)
}
