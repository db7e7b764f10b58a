// Tests of the mesh against the part itself, for parts and scans that are drawn at random.
//
// The plain version shares the rules for weighing readings, so it can't show that those are wrong.
// These tests know nothing about them. A voxel is 1 mm.
import random { Rng }
import vectors { Vec3, vec3 }
import extra/space { Mat3 }
import ./field
import ./grid
import ./mesh
import ./openings
import ./scan { Scan, Side }
import ./tally { MinScans, steps_per_voxel }
import ./testing/chance { any_direction, any_rotation, one_of }
import ./testing/meshes { flatten }
import ./testing/scans { Rig, level_rig, spiral, views_of }
import ./testing/shapes {
  distance_to_box, distance_to_bracket, distance_to_drilled_plate, distance_to_slotted_plate,
}

fn vertices_of(scans: [Scan], min_scans: MinScans) -> List<Vec3<F64>> {
  found = flatten(mesh.extract(field.fuse(views_of(scans), min_scans)))
  found.vertices.map(at => at.to_vector() / steps_per_voxel)
}

// A flat wall near the origin, whose front faces `up`.
data Wall { up: Vec3<F64>, middle: F64, thickness: F64 }

fn any_wall(edit rng: Rng) -> Wall {
  up = if rng.chance(0.25) { vec3(0.0, 0.0, 1.0) } else { any_direction(edit rng) }
  Wall { up, middle: rng.float(), thickness: one_of(edit rng, [2.0, 2.3, 2.7, 3.5]) }
}

fn Wall.height(self, at: Vec3<F64>) -> F64 { at.dot(@up) - @middle }

fn Wall.distance(self, at: Vec3<F64>) -> F64 { @height(at).abs() - @thickness / 2.0 }

// Returns the vertices near the origin, which every scan takes in. The scans are up to 45 degrees
// from head-on.
fn Wall.fused(
  self,
  fronts: Size,
  backs: Size,
  min_scans: MinScans,
  edit rng: Rng,
) -> List<Vec3<F64>> {
  directions = (List.filled(fronts, @up) + List.filled(backs, -@up)).map(
    side => (side + any_direction(edit rng) * 0.7).normalize_or_zero()
  )
  scans = Rig { side: 16, span: 20.0, range: 100.0 }.scan(directions, at => @distance(at))
  vertices_of(scans, min_scans).filter(at => at.cross(@up).length() < 3.0)
}

test "both faces of a wall are in their places, however the scans are shared out" (seed: u64) {
  set_time_limit(120s)
  var rng = random.new(seed)
  wall = any_wall(edit rng)
  vertices =
    wall.fused(one_of(edit rng, [2, 10, 40, 100]), one_of(edit rng, [2, 3, 10]), 2, edit rng)
  expect vertices.any(at => wall.height(at) > 0.0) and vertices.any(at => wall.height(at) < 0.0)

  // A cube's diagonal can reach past the wall's middle, which bends a face by a third of a voxel.
  expect vertices.all(at => wall.distance(at).abs() < 0.35)
}

test "a face of a wall is in the mesh just when enough scans saw that face" (seed: u64) {
  set_time_limit(120s)
  var rng = random.new(seed)
  wall = any_wall(edit rng)
  (fronts, backs) = (one_of(edit rng, [1, 2, 3, 12]), one_of(edit rng, [0, 1, 2, 3]))
  for min_scans in 1..=3 {
    vertices = wall.fused(fronts, backs, min_scans, edit rng)
    expect vertices.any(at => wall.height(at) > 0.0) == (fronts >= min_scans)
    expect vertices.any(at => wall.height(at) < 0.0) == (backs >= min_scans)
  }
}

// Scans the wall from each direction, with a round stain on its front that gives no readings.
fn Wall.lists_stain(
  self,
  stain: Vec3<F64>,
  across: F64,
  directions: [Vec3<F64>],
  side: Side,
) -> Bool {
  scans = Rig { side, span: 14.0, target: stain }.scan(
    directions,
    at => @distance(at),
    at => {
      (at - stain).length() < 12.0 and (@height(at) < 0.0 or (at - stain).length() > across / 2.0)
    },
  )

  openings.find(mesh.extract(field.fuse(views_of(scans), 2)).rim(), 1.0).any(opening => {
    opening.kind == :hole
      and (opening.center - stain).length() < 1.5
      and opening.facing.dot(@up) > 0.9
  })
}

test "a stain 4 voxels across is listed on a wall of 3 voxels or more, at any tilt" (seed: u64) {
  set_time_limit(120s)
  var rng = random.new(seed)

  // A wall that's square with the grid has the fewest points near its face, so it's the hardest.
  lean = one_of(edit rng, [0.0, 0.1, 100.0, 100.0])
  up = (vec3(0.0, 0.0, 1.0) + any_direction(edit rng) * lean).normalize_or_zero()
  stain = vec3(rng.float(), rng.float(), rng.float())
  thickness = one_of(edit rng, [3.0, 3.0, 3.4, 4.0, 8.0])
  wall = Wall { up, middle: stain.dot(up) - thickness / 2.0, thickness }
  directions = spiral(one_of(edit rng, [24, 60]))
  expect wall.lists_stain(stain, 4.0, directions, one_of(edit rng, [12, 14, 28, 56, 96]))
}

// README.md gives this limit. The stain is in the middle of a cube, and the scans reach that cube's
// corners from beyond the stain's edge.
test "fine scans that all but graze a wall can cover a stain of 4 voxels, but not one of 5" {
  set_time_limit(120s)
  thickness = each(3.0, 8.0)
  wall = Wall { up: vec3(0.0, 0.0, 1.0), middle: 0.5 - thickness / 2.0, thickness }
  slant = F64(71).to_radians()
  directions = List.filled_by(24, index => {
    turn = F64(15 * index).to_radians()
    vec3(slant.sin() * turn.cos(), slant.sin() * turn.sin(), slant.cos())
  })

  expect not wall.lists_stain(vec3(0.5, 0.5, 0.5), 4.0, directions, 216)
  expect wall.lists_stain(vec3(0.5, 0.5, 0.5), 5.0, directions, 216)
}

test "the mesh stays near a box's sharp edges, however many scans there are" (seed: u64) {
  set_time_limit(120s)
  var rng = random.new(seed)
  turn = any_rotation(edit rng)
  center = vec3(rng.float(), rng.float(), rng.float())

  // A thin plate's narrow face is hardly seen, so its edges are the least sure.
  (thickness, limit) = one_of(edit rng, [(2.0, 1.5), (4.0, 1.5), (10.0, 1.5)])
  corner = vec3(4.0 + 2.0 * rng.float(), 4.0 + 2.0 * rng.float(), thickness / 2.0)
  scans = Rig { side: 44, span: 22.0 }.scan(
    spiral(one_of(edit rng, [12, 24, 60])),
    at => distance_to_box(turn.apply(at - center), corner),
  )

  vertices = vertices_of(scans, 2).map(at => turn.apply(at - center))
  expect vertices.any(at => at.z > 0.5) and vertices.any(at => at.z < -0.5)
  expect vertices.all(at => distance_to_box(at, corner).abs() < limit)
}

// Where a part is in the grid.
data Placing { turn: Mat3<F64>, center: Vec3<F64> }

// A part is often square with the grid, or only turned on the bench.
fn any_placing(edit rng: Rng) -> Placing {
  Placing {
    turn: any_rotation(edit rng, upright: 0.4, square: 0.3).transpose(),
    center: vec3(rng.float(), rng.float(), rng.float()),
  }
}

// Takes a point of the grid to the part's own space.
fn Placing.to_part(self, at: Vec3<F64>) -> Vec3<F64> { @turn.apply(at - @center) }

test "no surface is made in the air of a hole or a slot, at any size or tilt" (seed: u64) {
  set_time_limit(120s)
  var rng = random.new(seed)
  (placing, is_slot, wider) =
    (any_placing(edit rng), rng.chance(0.5), one_of(edit rng, [0.0, 2.0]) * rng.float())
  scans = level_rig(56, 0.5)
    .scan(spiral(60), at => distance_to_cut_plate(placing.to_part(at), is_slot, wider))
  vertices = vertices_of(scans, 2).map(at => placing.to_part(at))
  expect vertices.all(at => distance_to_cut_plate(at, is_slot, wider).abs() <= 1.2)

  // Leaving out the cut's walls won't do.
  expect vertices.any(at => at.z.abs() < 0.5 and at.xy().length() < 3.5)
}

fn distance_to_cut_plate(at: Vec3<F64>, is_slot: Bool, wider: F64) -> F64 {
  if is_slot {
    distance_to_slotted_plate(at, 9.0, 10.0, 3.0 + wider)
  } else {
    distance_to_drilled_plate(at, 9.0, 4.0 + wider)
  }
}

test "the faces beside an inside corner are closed, at any tilt and however the scans lean" (
  seed: u64,
) {
  set_time_limit(120s)
  var rng = random.new(seed)
  placing = any_placing(edit rng)
  gap = one_of(edit rng, [0.5, 1.0])

  // Rescans come from about one direction, and have the same face behind most of the corner's air.
  lean = one_of(edit rng, [vec3(1.0, 0.4, 0.0), vec3(0.4, 1.0, 0.0), vec3(1.0, 1.0, 0.0)])
  rescans = List.filled_by(one_of(edit rng, [0, 10, 40]), _ => {
    placing.turn.transpose().apply(lean + any_direction(edit rng) * 0.3).normalize_or_zero()
  })

  scans = level_rig((24.0 / gap).to_int_clamped(1, 48), gap)
    .scan(spiral(60) + rescans, at => distance_to_bracket(placing.to_part(at), 10.0, 14.0))

  // The bracket's outer corners are seen by too few of the scans to be sure of closing.
  found = flatten(mesh.extract(field.fuse(views_of(scans), 2)))
  expect found.vertices.any(at => placing.is_beside_corner(at))
  expect not found.rim.any(edge => placing.is_beside_corner(edge.from.position))
}

fn Placing.is_beside_corner(self, position: grid.Point) -> Bool {
  at = @to_part(position.to_vector() / steps_per_voxel)
  -1.0 < at.x < 6.0 and -1.0 < at.y < 6.0 and at.z.abs() < 6.0
}
