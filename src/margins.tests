// Tests of the margins that make it safe to skip blocks and points.
//
// A whole mesh seldom shows a margin that's too thin, since another scan or another pixel makes up
// for it. So these look at one small scan and one block at a time, and check every reading.
import random
import vectors { Vec3, vec3 }
import extra/space { Affine, Mat3 }
import ./coverage
import ./grid { Point, block_side, point }
import ./plain
import ./scan { Camera, Lens, Scan }
import ./slab { Slab }
import ./view { View }
import ./window { Window, half_side }
import ./testing/chance { any_direction, any_rotation, one_of }
import ./testing/scans { views_of }

// A scan of a small piece of a plane, and a block near it. A voxel is 1 mm.
data Encounter { scan: Scan, block: Point, normal: Vec3<F64> }

// Returns how many readings the block has.
fn expect_nothing_skipped(encounter: Encounter) -> Size {
  Encounter { scan: taken, block, normal } = encounter
  first = block.times(block_side)
  var readings = List<(Point, Bool)>()
  plain.each_reading(taken, 1.0, first, first.plus(point(15, 15, 15)), (at, reading) => {
    readings.push((at, reading.distance < 0))
  })

  if readings.is_empty() { return 0 }
  view = views_of([taken])[0]
  expect covers(view, block)
  for step in [point(1, 0, 0), point(0, 1, 0), point(0, 0, 1)].flat_map(it => [it, it.times(-1)]) {
    (farthest, _) = readings.max_by(((at, _)) => at.to_vector().dot(step.to_vector())) else continue
    expect_covered_at_border(taken, farthest, step)
  }

  middle = first.to_vector() + vec3(half_side, half_side, half_side)
  window = Window.new(view, middle)
  axes = taken.camera.pose.linear
  for up in [normal, axes.x, axes.y, axes.z].flat_map(axis => [axis, -axis]) {
    (bottom, top) = window.heights(view, middle, up, window.upcoming(view))
      else panic("a scan with a reading was dropped")
    sides = Slab { up, bottom, top }.sides()
    for (at, is_inside) in readings {
      Point { x: column, y: row, z: layer } = at.divide(block_side).1
      index = grid.index_in_block(column, row, layer)
      expect if is_inside { sides.inside.has(index) } else { sides.outside.has(index) }
    }
  }

  readings.size
}

// Moves the scan by whole voxels until `at` is the first point of a block, going along `step`.
fn expect_covered_at_border(take taken: Scan, at: Point, step: Point) {
  (block, _) = at.divide(block_side)
  last = if step < point(0, 0, 0) { block_side - 1 } else { 0 }
  corner = block.times(block_side).plus(point(last, last, last))
  taken.camera.pose.at += corner.to_vector() - at.to_vector()
  plain.each_reading(taken, 1.0, corner, corner, (_, _) => {
    expect covers(views_of([taken])[0], block)
  })
}

fn covers(view: View, block: Point) -> Bool {
  (cluster, Point { x, y, z }) = block.divide(coverage.cluster_side)
  view.clusters.any(each => each.at == cluster and (each.blocks >> (x + 4 * y + 16 * z)) & 1 == 1)
}

// Returns a scan with any lens, slant and size of pixel, from near or far. The plane is often
// square to the grid, and a hair from a layer of its points, where rounding decides the most.
fn any_encounter(seed: u64) -> Encounter {
  var rng = random.new(seed)
  focal = one_of(edit rng, [1.0, 2.5, 6.0, 15.0, 60.0, 400.0, 3000.0])
  depth = focal * one_of(edit rng, [0.08, 0.17, 0.35, 0.5, 1.0, 3.0, 6.0, 7.5])
  (width, height) = (one_of(edit rng, [2, 3, 6, 15, 37]), one_of(edit rng, [2, 3, 6, 15, 37]))
  is_square = rng.chance(0.25)
  aside = if is_square {
    0.0
  } else {
    one_of(edit rng, [0.0, 0.3, 1.0, 3.0]) * min(400.0 / depth, 1.0)
  }

  lens = Lens {
    focal_x: focal * one_of(edit rng, [1.0, 1.0, 1.0, 3.0]),
    focal_y: focal * one_of(edit rng, [1.0, 1.0, 1.0, 3.0]),
    center_x: F64(width - 1) / 2.0 + aside * focal * rng.normal(),
    center_y: F64(height - 1) / 2.0 + aside * focal * rng.normal(),
  }

  // These three are in the scanner's own space.
  target = lens.ray(F64(width - 1) / 2.0, F64(height - 1) / 2.0) * depth
  ahead = target.normalize_or_zero()
  slant = if is_square { 0.0 } else { one_of(edit rng, [0.0, 30.0, 55.0, 65.0, 71.0]).to_radians() }
  normal =
    ahead.cross(any_direction(edit rng)).normalize_or_zero() * slant.sin() - ahead * slant.cos()

  unit = depth / 10_000.0
  roughness = if is_square { 0.0 } else { one_of(edit rng, [0.0, 0.0, 0.5, 1.5]) * depth / focal }
  depths = List.filled_by(width * height, pixel => {
    ray = lens.ray(F64(pixel % width), F64(pixel / width))
    found = target.dot(normal) / ray.dot(normal) + roughness * rng.normal()
    u16((found / unit).round().to_int(0, 65_535) else 0)
  })

  // A rotation is stretched nearly as far as a file's may be.
  var linear = Mat3<F64>.identity()
  if not is_square {
    linear = any_rotation(edit rng)
    linear.z += any_direction(edit rng) * 0.0009
  }

  far = if depth < 5000.0 { one_of(edit rng, [0.0, 24_000.0]) } else { 0.0 }
  place = vec3(far, -far, far)
    + if is_square {
      hair = rng.normal() * one_of(edit rng, [1e-6, 1e-3])
      vec3(0.0, 0.0, one_of(edit rng, [0.0, 7.0, 13.0, 15.0]) + hair)
    } else {
      vec3(rng.float(), rng.float(), rng.float()) * F64(block_side)
    }

  pose = Affine { linear, at: place - linear.apply(target) }
  near = place + linear.apply(ahead) * one_of(edit rng, [-9.0, -4.0, 0.0, 0.0, 4.0, 9.0])
  Encounter {
    scan: Scan { camera: Camera { lens, pose, width, height }, unit, depths },
    block: point(block_at(near.x), block_at(near.y), block_at(near.z)),
    normal: linear.apply(normal),
  }
}

fn block_at(position: F64) -> Int { (position / block_side).floor().to_int_clamped() }

test "no reading is in a block that's skipped, or on a side that's ruled out" (seed: u64) {
  _ = expect_nothing_skipped(any_encounter(seed))
}

test "no reading is skipped or ruled out in thousands of encounters that are the same on every run" {
  set_time_limit(120s)
  first = 500 * each(0..8)
  counts = List.filled_by(500, index => expect_nothing_skipped(any_encounter(u64(first + index))))
  expect counts.count(count => count > 0) > 150
}

// A scan from `eye` along the grid's z, of a wall that's `depth` away.
fn wall_scan(eye: Vec3<F64>, depth: F64, focal: F64, side: scan.Side) -> Scan {
  center = F64(side - 1) / 2.0
  lens = Lens { focal_x: focal, focal_y: focal, center_x: center, center_y: center }
  pose = Affine { linear: Mat3<F64>.identity(), at: eye }
  Scan {
    camera: Camera { lens, pose, width: side, height: side },
    unit: depth / 1024.0,
    depths: List.filled(side * side, u16(1024)),
  }
}

const toward_scanner = vec3(0.0, 0.0, -1.0)

test "a point that's less than a step behind the surface is outside, and its slab allows that" {
  wall = wall_scan(vec3(8.0, 8.0, -92.0035), 100.0, 20_000.0, 9)
  plain.each_reading(wall, 1.0, point(8, 8, 8), point(8, 8, 8), (_, reading) => {
    expect reading.distance == 0
  })

  expect expect_nothing_skipped(Encounter {
    scan: wall,
    block: point(0, 0, 0),
    normal: toward_scanner,
  }) == 5
}

test "a block is covered though only rounding brings one of its points into the band" {
  // The band begins 0.0007 after the block, but the nearest F32 to the scanner's z is 29,884.
  wall = wall_scan(vec3(8.0, 8.0, 29_884.0009), 101.9998, 400.0, 3)
  expect expect_nothing_skipped(Encounter {
    scan: wall,
    block: point(0, 0, 1873),
    normal: toward_scanner,
  }) == 1
}

test "a cell's margin reaches its outermost pixels" {
  // The scan is one cell of 16 pixels, if its border is counted, and is 1.3 voxels wide.
  shift = each(0..20)
  wall = wall_scan(vec3(7.3 + 0.07 * F64(shift), 8.0, -886.0), 900.0, 10_000.0, 15)
  expect views_of([wall])[0].relief?.side == 16
  expect expect_nothing_skipped(Encounter {
    scan: wall,
    block: point(0, 0, 0),
    normal: toward_scanner,
  }) > 0
}
