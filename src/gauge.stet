// Measures how far chosen points are from the surface, with one point in each lane of a vector.
//
// A reading takes some hundred operations, most of which wait for the one before, and its pixels
// are seldom in the cache. So it's split into four stages, and each pass of the loop does them for
// different groups of points. The first two are a whole scan ahead, and prefetch the pixels.
import vectors { Vec3, vec3 }
import cpu/simd
import cpu/simd512
import extra/space { Mat3 }
import ./grid { Point, PointSet, block_side }
import ./picture { Picture, head_on, lanes }
import ./scan { Camera }
import ./tally {
  MinScans, Sample, Subtotal, Tally, band, max_distance, max_subtotal_scans, steps_per_voxel,
}
import ./view { View }

// A scanner can't see behind a surface, where a thin wall may already have ended. So a reading's
// weight falls from `full_trust` to 1 between 0.5 and 1.5 voxels behind, and a scan from the other
// side outweighs it there.
const full_trust = 32.0

type Floats = [F32; lanes]
type Ints = [i32; lanes]

// Some points, and the parts of their Subtotals.
data Group {
  xs: Floats = [0.0; lanes],
  ys: Floats = [0.0; lanes],
  zs: Floats = [0.0; lanes],
  weighted_distances: Ints = [0; lanes],
  weights: Ints = [0; lanes],
  scans: Ints = [0; lanes],
}

// Where a scanner sees a group's points.
data Sighting {
  depths: Floats = [0.0; lanes],
  ray_lengths: Floats = [0.0; lanes],
  patches: [u32; lanes] = [0; lanes],
  acrosses: Floats = [0.0; lanes],  // How far across and down its patch each point is, from 0 to 1.
  downs: Floats = [0.0; lanes],
}

// Returns the sample at each of a block's chosen points, in order. `visitors` has the indexes of
// all the views that may have a reading for one.
pub fn measure(
  views: [View],
  visitors: [u32],
  block: Point,
  chosen: PointSet,
  min_scans: MinScans,
) -> List<Sample> {
  count = chosen.count()
  if count == 0 { return [] }

  var groups = group_points(block, chosen, count), tallies = List<Tally>()
  var rest = visitors
  while rest.size > max_subtotal_scans {
    add_readings(views, rest[..max_subtotal_scans], edit groups)
    tallies = List.filled_by(count, index => total(tallies, groups, index))
    groups = group_points(block, chosen, count)
    rest = rest[max_subtotal_scans..]
  }

  add_readings(views, rest, edit groups)
  List.filled_by(count, index => total(tallies, groups, index).sample(min_scans))
}

// `earlier` is empty unless there are too many scans for one Subtotal.
inline fn total(earlier: [Tally], groups: [Group], index: Size) -> Tally {
  subtotal = groups[index / lanes].subtotal(index % lanes)
  if earlier.is_empty() {
    Tally.new().plus_all(subtotal)
  } else {
    earlier[index].plus_all(subtotal)
  }
}

// The last group's spare lanes are at the block's first point, and their sums are never read.
simd fn group_points(block: Point, chosen: PointSet, count: Size) -> List<Group> {
  simd512.enable()
  var indexes = List.filled(count.round_up(lanes), u16(0))
  chosen.each_ranked((index, rank) => { indexes[rank] = u16(index) })
  first = block.times(block_side).to_vector().to_f32()
  List.filled_by(indexes.size / lanes, number => {
    some_indexes = indexes.chunk(number, lanes)
    var group = Group {}
    for k in 0..lanes {
      index = i32(some_indexes[k])
      group.xs[k] = first.x + F32(index % block_side)
      group.ys[k] = first.y + F32(index / block_side % block_side)
      group.zs[k] = first.z + F32(index / (block_side * block_side))
    }

    group
  })
}

inline fn Group.subtotal(self, k: Int) -> Subtotal {
  Subtotal { weighted_distance: @weighted_distances[k], weight: @weights[k], scans: @scans[k] }
}

simd fn add_readings(views: [View], visitors: [u32], edit groups: [Group]) {
  require visitors.size > 0, groups.size > 0

  simd.enable_gathers()
  simd512.enable()
  first = Projector.new(views[visitors[0]])
  var sightings = List.filled(groups.size, Sighting {}), reader = Reader.new(views[visitors[0]])
  for index, group in groups { sightings[index] = first.sight(first.cast(group)) }

  last = groups.size - 1
  for next in visitors[1..] {
    (projector, next_reader) = (Projector.new(views[next]), Reader.new(views[next]))
    var rays = projector.cast(groups[0]), surface = reader.look_up(sightings[0])
    for index in 0..last {
      later_surface = reader.look_up(sightings[index + 1])
      later_rays = projector.cast(groups[index + 1])
      groups[index].add(surface, sightings[index], reader.unit)
      sightings[index] = projector.sight(rays)
      next_reader.prefetch(sightings[max(index - 1, 0)])
      (rays, surface) = (later_rays, later_surface)
    }

    groups[last].add(surface, sightings[last], reader.unit)
    sightings[last] = projector.sight(rays)
    next_reader.prefetch(sightings[max(last - 1, 0)])
    next_reader.prefetch(sightings[last])
    reader = next_reader
  }

  for index, seen in sightings { groups[index].add(reader.look_up(seen), seen, reader.unit) }
}

// The lines from a scanner to a group's points, as their x and y at a depth of 1.
data Rays { xs: Floats = [0.0; lanes], ys: Floats = [0.0; lanes], depths: Floats = [0.0; lanes] }

// A view's camera, in the F32s that its readings are worked out with.
data Projector {
  to_scanner: Mat3<F32>,
  eye: Vec3<F32>,
  focal_x: F32,
  focal_y: F32,
  center_x: F32,
  center_y: F32,
  left: picture.Offset,
  top: picture.Offset,
  width: picture.Side,
}

inline fn Projector.new(view: View) -> Projector {
  Camera { lens, pose, .. } = view.camera
  Projector {
    to_scanner: view.to_scanner.to_f32(),
    eye: pose.at.to_f32(),
    focal_x: F32(lens.focal_x),
    focal_y: F32(lens.focal_y),
    center_x: F32(lens.center_x),
    center_y: F32(lens.center_y),
    left: view.picture.left,
    top: view.picture.top,
    width: view.picture.width,
  }
}

inline fn Projector.cast(self, group: Group) -> Rays {
  var rays = Rays {}
  for k in 0..lanes {
    seen = @to_scanner.apply(vec3(group.xs[k], group.ys[k], group.zs[k]) - @eye)
    (rays.xs[k], rays.ys[k], rays.depths[k]) = (seen.x / seen.z, seen.y / seen.z, seen.z)
  }

  rays
}

// Finds the patch that each point is in line with. One that's out of sight gets a patch of the
// picture's border, or an index past its end.
inline fn Projector.sight(self, rays: Rays) -> Sighting {
  var seen = Sighting { depths: rays.depths }
  for k in 0..lanes {
    ray = vec3(rays.xs[k], rays.ys[k], 1.0)
    (x, y) = (ray.x * @focal_x + @center_x, ray.y * @focal_y + @center_y)
    column = i32(x.floor().to_int_clamped(-1, scan.max_side)) - i32(@left)
    row = i32(y.floor().to_int_clamped(-1, scan.max_side)) - i32(@top)

    // A negative number wraps to a huge one, so one limit serves both ends.
    patch = u32.wrap(row * i32(@width)) +% min(u32.wrap(column), u32(@width - 1))
    seen.patches[k] = if rays.depths[k] > 0.0 { patch } else { 0 }
    (seen.acrosses[k], seen.downs[k]) = (x - x.floor(), y - y.floor())
    seen.ray_lengths[k] = ray.length_squared().sqrt()
  }

  seen
}

// What a scan saw in line with a group's points. The depths are in the scan's own steps.
data Surface { depths: Floats = [0.0; lanes], facings: Floats = [0.0; lanes] }

// A view's pixels. `lower` starts a row later than `upper`.
data Reader { upper: [u16], lower: [u16], facings: [u8], last_row: u32, unit: F32 }

inline fn Reader.new(view: View) -> Reader {
  Picture { width, height, depths, facings, .. } = view.picture
  Reader {
    upper: depths,
    lower: depths[width..],
    facings,
    last_row: u32(width * (height - 1)),
    unit: F32(view.unit),
  }
}

// Neighboring points mostly share their cache lines, so every other one is enough.
inline fn Reader.prefetch(self, seen: Sighting) {
  for k in 0..lanes by 2 {
    patch = Int(seen.patches[k])
    @upper.prefetch(patch)
    @lower.prefetch(patch)
    @facings.prefetch(patch)
  }
}

inline fn Reader.look_up(self, seen: Sighting) -> Surface {
  var uppers = [u32(0); lanes], lowers = [u32(0); lanes], facings = [u32(0); lanes]
  for k in 0..lanes {
    // The last row is border, so it stands in for all that's above or below the picture.
    patch = Int(min(seen.patches[k], @last_row))
    uppers[k] = u32(@upper[patch]) | (u32(@upper[patch + 1]) << 16)
    lowers[k] = u32(@lower[patch]) | (u32(@lower[patch + 1]) << 16)
    facings[k] = @facings.load_le32(patch) & 0xff
  }

  var surface = Surface {}
  for k in 0..lanes {
    upper = mix(F32(uppers[k] & 0xffff), F32(uppers[k] >> 16), seen.acrosses[k])
    lower = mix(F32(lowers[k] & 0xffff), F32(lowers[k] >> 16), seen.acrosses[k])
    (surface.depths[k], surface.facings[k]) = (mix(upper, lower, seen.downs[k]), F32(facings[k]))
  }

  surface
}

inline fn Group.add(edit self, surface: Surface, seen: Sighting, unit: F32) {
  var weighted_distances: Ints = [0; lanes], weights: Ints = [0; lanes], scans: Ints = [0; lanes]
  for k in 0..lanes {
    along_ray = (surface.depths[k] * unit - seen.depths[k]) * seen.ray_lengths[k]
    sums = @subtotal(k).plus(reading_of(along_ray, surface.facings[k]))
    (weighted_distances[k], weights[k], scans[k]) =
      (sums.weighted_distance, sums.weight, sums.scans)
  }

  (@weighted_distances, @weights, @scans) = (weighted_distances, weights, scans)
}

inline fn reading_of(along_ray: F32, facing: F32) -> tally.Reading {
  distance = along_ray * facing * (1.0 / head_on)
  trust = ((distance + 1.5) * full_trust).clamp(1.0, full_trust)
  weight = if distance.abs() < band { facing * trust } else { 0.0 }
  tally.Reading {
    distance: i32((distance * steps_per_voxel).to_int_clamped(-max_distance, max_distance)),
    weight: i32(weight.to_int_clamped(0, tally.max_weight)),
  }
}

inline fn mix(from: F32, to: F32, fraction: F32) -> F32 { from + (to - from) * fraction }
