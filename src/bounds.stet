// The box that the mesh is kept within.
import masks
import vectors { Vec3, vec3 }
import ./grid { Point, PointSet, Voxel, block_side, point }
import ./tally { steps_per_voxel }

// A face that's within this many voxels of a plane of the grid is on it.
const tolerance = 1e-6

// No scan reaches this plane, so it stands for any that's farther out.
const beyond_reach = 2 * grid.reach

// A box as the restorer gives it, in millimeters.
pub data Corners { low: Vec3<F64>, high: Vec3<F64> }

pub Corners is Shown {
  fn text(self) -> Text { "{@low.x},{@low.y},{@low.z},{@high.x},{@high.y},{@high.z}" }
}

pub Corners is FromText {
  misfit = "has to be six numbers, X0,Y0,Z0,X1,Y1,Z1, each low one under its high one"

  fn read(text: Str) -> Corners? {
    [x0, y0, z0, x1, y1, z1] = text.split(',').map(number => number.to_float()) else return none
    (low, high) = (vec3(try x0, try y0, try z0), vec3(try x1, try y1, try z1))
    if low.x < high.x and low.y < high.y and low.z < high.z { Corners { low, high } } else { none }
  }
}

// The grid's points from `low` to `high`, including both. There are none if a box was so thin that
// its faces moved past each other.
pub data Bounds { low: Point, high: Point }

pub const everywhere = Bounds {
  low: point(-beyond_reach, -beyond_reach, -beyond_reach),
  high: point(beyond_reach, beyond_reach, beyond_reach),
}

// Moves each face inward to a plane of the grid.
pub fn Corners.on_grid(self, voxel: Voxel) -> Bounds {
  Bounds {
    low: to_point(@low.map(face => (face / voxel - tolerance).ceil())),
    high: to_point(@high.map(face => (face / voxel + tolerance).floor())),
  }
}

fn to_point(planes: Vec3<F64>) -> Point {
  point(
    planes.x.to_int_clamped(-beyond_reach, beyond_reach),
    planes.y.to_int_clamped(-beyond_reach, beyond_reach),
    planes.z.to_int_clamped(-beyond_reach, beyond_reach),
  )
}

// Moves each face out to the next plane of the grid.
pub fn Bounds.with_border(self) -> Bounds {
  Bounds { low: @low.plus(point(-1, -1, -1)), high: @high.plus(point(1, 1, 1)) }
}

// Returns those of a block's points that are within the bounds.
pub fn Bounds.points_in(self, block: Point) -> PointSet {
  claim every z in 0..block_side {
    every y in 0..block_side {
      every x in 0..block_side {
        result.holds(x, y, z)
          == (@low.x <= block.x * block_side + x <= @high.x
            and @low.y <= block.y * block_side + y <= @high.y
            and @low.z <= block.z * block_side + z <= @high.z)
      }
    }
  }

  first = block.times(block_side)
  columns = masks.bitmask_x16(x => @low.x <= first.x + x <= @high.x)
  var points = PointSet {}
  for z in 0..block_side {
    for y in 0..block_side {
      is_within = @low.y <= first.y + y <= @high.y and @low.z <= first.z + z <= @high.z
      points.rows[z * block_side + y] = if is_within { columns } else { 0 }
    }
  }

  points
}

// True if the line between two vertices lies in one of the faces. Their positions are in steps.
pub fn Bounds.has_in_face(self, from: Point, to: Point) -> Bool {
  [@low.times(steps_per_voxel), @high.times(steps_per_voxel)].any(corner => {
    from.x == corner.x and to.x == corner.x
      or from.y == corner.y and to.y == corner.y
      or from.z == corner.z and to.z == corner.z
  })
}
