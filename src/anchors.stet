// The rule that keeps a bolt hole open: no surface is made where no scan saw one.
//
// A slanted scan takes the air just behind an edge for metal. Few scans see into a bolt hole or a
// slot, so that air can average out as inside the part, and a surface would be made across it.
//
// So a point is *anchored* if some scan has it right beside the surface. Where an inside point is
// next to an outside one along an axis, one of the two has to be anchored. If neither is, the
// inside one is *false metal*, and the field makes it unknown.
import cpu/simd512
import ./field { Field }
import ./grid { PointSet, SparseSet }
import ./halo
import ./tally { Reading, steps_per_voxel }

// A surface that passes between two neighbors is within half a voxel of one, and the rest of this
// allows for error.
const reach = 5 * steps_per_voxel / 8

// A wall that's too thin for the voxel swells, so its inside points can be this far into the air.
const swelling = 7 * steps_per_voxel / 8

// True if the reading anchors a point that turns out to be inside.
pub inline fn holds_inside(reading: Reading) -> Bool {
  (reading.weight > 0) & (reading.distance >= -reach) & (reading.distance <= swelling)
}

// The same for a point that's outside. A reading from behind the surface can't anchor that, since
// it's from a scan that took air for metal.
pub inline fn holds_outside(reading: Reading) -> Bool {
  (reading.weight > 0) & (reading.distance >= 0) & (reading.distance <= reach)
}

// Returns the false metal in one of the field's blocks. `anchored` has a set for each of them.
// Every point that's next to one on the other side has to have been measured.
pub simd fn find_false_metal(field: Field, anchored: [SparseSet], index: Size) -> PointSet {
  simd512.enable()
  block = field.blocks[index]
  beside_unanchored_air = halo.points_next_to(field, block.at, other => {
    field.blocks[other].sides().outside.without(anchored[other].points())
  })

  block.sides().inside.without(anchored[index].points()).within(beside_unanchored_air)
}
