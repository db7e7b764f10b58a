// Rules out a side of the surface for most of a block's points, without measuring them.
//
// A point's average is inside only if some scan has it behind what that scan saw, and outside only
// if some scan has it in front. So take any direction as up, and find the highest and the lowest
// pixels that the scans saw near the block. No point above that slab is inside, and none below it
// is outside. Any direction gives the right mesh, and the surface's normal gives the thinnest slab.
import masks
import vectors { Vec3, vec3 }
import cpu/simd512
import ./block { Sides }
import ./grid { Point, block_side, point }
import ./view { View }
import ./window { Window, half_side }

// Heights are along `up`, from the block's middle.
pub data Slab { up: Vec3<F64>, bottom: F64, top: F64 }

// Returns none if no scan has a reading in the block. Drops the visitors that certainly have none.
pub simd fn find(views: [View], block: Point, edit visitors: List<u32>) -> Slab? {
  simd512.enable()
  middle = block.times(block_side).to_vector() + vec3(half_side, half_side, half_side)
  windows = visitors.map(index => Window.new(views[index], middle))
  up = guess_normal(views, visitors, windows)
  var bottom = F64.infinity(), top = -F64.infinity(), kept = 0
  for at, window in windows {
    next = min(at + 2, windows.size - 1)
    upcoming = windows[next].upcoming(views[visitors[next]])
    (low, high) = window.heights(views[visitors[at]], middle, up, upcoming) else continue
    (bottom, top) = (min(bottom, low), max(top, high))
    visitors[kept] = visitors[at]
    kept += 1
  }

  visitors.truncate(kept)
  if kept == 0 { none } else { Slab { up, bottom, top } }
}

// Returns the points that may be on each side. Those inside the slab are in both sets.
pub simd fn Slab.sides(self) -> Sides {
  simd512.enable()

  // The margin is for the rounding of these F32s.
  (up, bottom, top) = (@up.to_f32(), F32(@bottom - 0.001), F32(@top + 0.001))
  var sides = Sides {}, along_row = [F32(0); block_side]
  for x in 0..block_side { along_row[x] = up.x * F32(F64(x) - half_side) }
  for z in 0..block_side {
    for y in 0..block_side {
      start = up.y * F32(F64(y) - half_side) + up.z * F32(F64(z) - half_side)
      sides.inside.rows[z * block_side + y] = masks.bitmask_x16(x => start + along_row[x] <= top)
      sides.outside.rows[z * block_side + y] =
        masks.bitmask_x16(x => start + along_row[x] >= bottom)
    }
  }

  sides
}

// Adds up the scans' normals, of which those that face the surface best count the most.
inline fn guess_normal(views: [View], visitors: [u32], windows: [Window]) -> Vec3<F64> {
  var sum = Vec3<F64>.zero()
  for at, window in windows { sum += window.normal(views[visitors[at]]) else continue }
  sum.normalize() else vec3(0.0, 0.0, 1.0)
}
