// Measures how far chosen points are from the surface, with one point in each lane of a vector.
//
// A point's reading takes some hundred operations, each of which waits for the last. So they're
// split into three short loops, in which the processor can overlap several groups of points.
import vectors { vec3 }
import cpu/simd
import cpu/simd512
import ./grid { Point, PointSet, block_side, position_in_block }
import ./picture { Picture, head_on, lanes }
import ./scan { Camera }
import ./tally { MinScans, Sample, Subtotal, Tally, band, max_distance, steps_per_voxel }
import ./view { View }

// A scanner can't see behind a surface, where a thin wall may already have ended. So a reading's
// weight falls from `full_trust` to 1 between 0.5 and 1.5 voxels behind, and a scan from the other
// side outweighs it there.
const full_trust = 32.0

// The loops take this many groups at a time, so that what they pass on stays in the nearest cache.
const batch_size = 16

type Floats = [F32; lanes]
type Ints = [i32; lanes]

// Some points, and the parts of their Subtotals.
data Group {
  xs: Floats = [0.0; lanes],
  ys: Floats = [0.0; lanes],
  zs: Floats = [0.0; lanes],
  weighted_distances: Ints = [0; lanes],
  weights: Ints = [0; lanes],
  scans: Ints = [0; lanes],
}

// Where a scanner sees a group's points.
data Sighting {
  ray_xs: Floats = [0.0; lanes],
  ray_ys: Floats = [0.0; lanes],
  depths: Floats = [0.0; lanes],
  ray_lengths: Floats = [0.0; lanes],
  patches: [u32; lanes] = [0; lanes],
  acrosses: Floats = [0.0; lanes],  // How far across and down its patch each point is, from 0 to 1.
  downs: Floats = [0.0; lanes],
}

// Returns the sample at each of a block's chosen points, in order. `visitors` has the indexes of
// all the views that may have a reading for one.
pub fn measure(
  views: [View],
  visitors: [u32],
  block: Point,
  chosen: PointSet,
  min_scans: MinScans,
) -> List<Sample> {
  count = chosen.count()
  if count == 0 { return [] }

  var groups = group_points(block, chosen, count), tallies = List.filled(count, Tally.new())
  for some_visitors in visitors.chunks(tally.max_subtotal_scans) {
    add_readings(views, some_visitors, edit groups)
    for index in 0..count {
      tallies[index] = tallies[index].plus_all(groups[index / lanes].take_subtotal(index % lanes))
    }
  }

  tallies.map(sums => sums.sample(min_scans))
}

// The last group's spare lanes are at the origin, and their sums are never read.
fn group_points(block: Point, chosen: PointSet, count: Size) -> List<Group> {
  var groups = List.filled(count.ceil_div(lanes), Group {}), number = 0
  chosen.each(index => {
    at = block.times(block_side).plus(position_in_block(index))
    edit group = groups[number / lanes]
    k = number % lanes
    (group.xs[k], group.ys[k], group.zs[k]) = (F32(at.x), F32(at.y), F32(at.z))
    number += 1
  })

  groups
}

inline fn Group.subtotal(self, k: Int) -> Subtotal {
  Subtotal { weighted_distance: @weighted_distances[k], weight: @weights[k], scans: @scans[k] }
}

inline fn Group.take_subtotal(edit self, k: Int) -> Subtotal {
  subtotal = @subtotal(k)
  (@weighted_distances[k], @weights[k], @scans[k]) = (0, 0, 0)
  subtotal
}

simd fn add_readings(views: [View], visitors: [u32], edit groups: [Group]) {
  simd.enable_gathers()
  simd512.enable()
  var sightings = [Sighting {}; batch_size]
  for index in visitors {
    view = views[index]
    for first in 0..groups.size by batch_size {
      edit batch = groups[first..min(first + batch_size, groups.size)]
      edit seen = sightings[..batch.size]
      find_rays(view, batch, edit seen)
      find_patches(view, edit seen)
      read_patches(view, seen, edit batch)
    }
  }
}

inline fn find_rays(view: View, groups: [Group], edit sightings: [Sighting]) {
  require sightings.size == groups.size

  (to_scanner, eye) = (view.to_scanner.to_f32(), view.camera.pose.at.to_f32())
  for index, group in groups {
    var ray_xs: Floats = [0.0; lanes], ray_ys: Floats = [0.0; lanes], depths: Floats = [0.0; lanes]
    for k in 0..lanes {
      seen = to_scanner.apply(vec3(group.xs[k], group.ys[k], group.zs[k]) - eye)
      (ray_xs[k], ray_ys[k], depths[k]) = (seen.x / seen.z, seen.y / seen.z, seen.z)
    }

    edit sighting = sightings[index]
    (sighting.ray_xs, sighting.ray_ys, sighting.depths) = (ray_xs, ray_ys, depths)
  }
}

// Finds the patch that each point is in line with. One that's out of sight gets a patch of the
// picture's border, or an index past its end.
inline fn find_patches(view: View, edit sightings: [Sighting]) {
  lens = view.camera.lens
  (focal_x, focal_y) = (F32(lens.focal_x), F32(lens.focal_y))
  (center_x, center_y) = (F32(lens.center_x), F32(lens.center_y))
  (left, top, width) = (i32(view.picture.left), i32(view.picture.top), i32(view.picture.width))
  for edit sighting in sightings {
    var ray_lengths: Floats = [0.0; lanes], patches = [u32(0); lanes]
    var acrosses: Floats = [0.0; lanes], downs: Floats = [0.0; lanes]
    for k in 0..lanes {
      ray = vec3(sighting.ray_xs[k], sighting.ray_ys[k], 1.0)
      (x, y) = (ray.x * focal_x + center_x, ray.y * focal_y + center_y)
      column = i32(x.floor().to_int_clamped(-1, scan.max_side)) - left
      row = i32(y.floor().to_int_clamped(-1, scan.max_side)) - top

      // A negative number wraps to a huge one, so one limit serves both ends.
      patch = u32.wrap(row * width) +% min(u32.wrap(column), u32(width - 1))
      patches[k] = if sighting.depths[k] > 0.0 { patch } else { 0 }
      (acrosses[k], downs[k]) = (x - x.floor(), y - y.floor())
      ray_lengths[k] = ray.length_squared().sqrt()
    }

    (sighting.ray_lengths, sighting.patches) = (ray_lengths, patches)
    (sighting.acrosses, sighting.downs) = (acrosses, downs)
  }
}

inline fn read_patches(view: View, sightings: [Sighting], edit groups: [Group]) {
  require sightings.size == groups.size

  Picture { width, height, depths, facings, .. } = view.picture
  (upper_row, lower_row) = (depths[..], depths[width..])
  last_row = u32(width * (height - 1))
  unit = F32(view.unit)
  for index, seen in sightings {
    var uppers = [u32(0); lanes], lowers = [u32(0); lanes], ratings = [u32(0); lanes]
    for k in 0..lanes {
      // The last row is border, so it stands in for all that's above or below the picture.
      patch = Int(min(seen.patches[k], last_row))
      uppers[k] = u32(upper_row[patch]) | (u32(upper_row[patch + 1]) << 16)
      lowers[k] = u32(lower_row[patch]) | (u32(lower_row[patch + 1]) << 16)
      ratings[k] = facings.load_le32(patch) & 0xff
    }

    edit group = groups[index]
    var weighted_distances: Ints = [0; lanes], weights: Ints = [0; lanes], scans: Ints = [0; lanes]
    for k in 0..lanes {
      upper = mix(F32(uppers[k] & 0xffff), F32(uppers[k] >> 16), seen.acrosses[k])
      lower = mix(F32(lowers[k] & 0xffff), F32(lowers[k] >> 16), seen.acrosses[k])
      along_ray = (mix(upper, lower, seen.downs[k]) * unit - seen.depths[k]) * seen.ray_lengths[k]
      sums = group.subtotal(k).plus(reading_of(along_ray, F32(ratings[k])))
      (weighted_distances[k], weights[k], scans[k]) =
        (sums.weighted_distance, sums.weight, sums.scans)
    }

    (group.weighted_distances, group.weights, group.scans) = (weighted_distances, weights, scans)
  }
}

inline fn reading_of(along_ray: F32, facing: F32) -> tally.Reading {
  distance = along_ray * facing * (1.0 / head_on)
  trust = ((distance + 1.5) * full_trust).clamp(1.0, full_trust)
  weight = if distance.abs() < band { facing * trust } else { 0.0 }
  tally.Reading {
    distance: i32((distance * steps_per_voxel).to_int_clamped(-max_distance, max_distance)),
    weight: i32(weight.to_int_clamped(0, tally.max_weight)),
  }
}

inline fn mix(from: F32, to: F32, fraction: F32) -> F32 { from + (to - from) * fraction }
