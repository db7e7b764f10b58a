import random
import ./bounds { everywhere }
import ./mesh
import ./plain { Scene, any_direction, any_scene, flatten, one_of }
import ./shapes { map_three, views_of }

// Awkward scans, some of which are repeated from a pose that's right or is well off.
fn disputed_scene(seed: u64) -> Scene {
  var scene = any_scene(seed), rng = random.new(seed +% 1)
  for _ in 0..1 + rng.below(3) {
    var again = scene.scans[rng.below(2)]
    again.camera.pose.at += any_direction(edit rng) * one_of(edit rng, [0.1, 5.0])
    scene.scans.push(again)
  }

  scene.spread = 36
  scene
}

fn triangles_of(flat: plain.Flat) -> Set<[grid.Point; 3]> {
  Set.of(flat.triangles.map(triangle => map_three(triangle, number => flat.vertices[number])))
}

test "carving gives the plain version's scores and mesh, which is part of the whole one" (
  seed: u64,
  has_box: Bool,
) {
  set_time_limit(120s)
  scene = disputed_scene(seed)
  faces = if has_box { scene.any_bounds(seed) } else { everywhere }
  views = views_of(scene.scans, scene.voxel)
  var fused = field.fuse(views, scene.min_scans, faces)
  scores = carve(edit fused, views)
  found = flatten(mesh.extract(fused))

  samples = scene.samples()
  cubes = plain.cut_cubes(samples, faces)
  votes = scene.votes(samples, cubes)
  expect found == plain.triangulate_cubes(samples, plain.standing(cubes, votes))
  expect scores == List.filled_by(views.size, index => plain.score_of(votes, index))

  whole = flatten(mesh.extract(field.fuse(views, scene.min_scans)))
  expect triangles_of(whole).has_all(triangles_of(found))
}
