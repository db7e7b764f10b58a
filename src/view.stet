// A scan that's been placed in the grid.
import extra/space { Affine, Mat3 }
import ./census { Census }
import ./coverage { Cluster }
import ./depth_map { DepthMap, pixel }
import ./grid { Voxel }
import ./picture { Picture }
import ./relief { CellSide, Relief }
import ./scan { Camera, Preface }
import ./shrink { Factor }

// Wider cells than this many voxels would make slabs too thick.
const max_cell_width = 1.5

// Lengths here are in voxels.
pub type View {
  pub readonly camera: Camera,
  pub readonly to_scanner: Mat3<F64>,
  pub readonly unit: F64,
  pub readonly picture: Picture,
  pub readonly census: Census,
  // This is kept if it can stand in for the picture in finding slabs.
  pub readonly relief: Relief?,
  pub readonly clusters: List<Cluster>,  // The scan has no reading for a point of any other block.
}
  claim @picture.fits(@camera.width, @camera.height)

// True if each of the picture's depths is the one that these bytes give.
pub spec fn View.has_pixels(self, bytes: [u8]) -> Bool {
  every row in 0..@camera.height {
    every column in 0..@camera.width {
      @picture.depth(column, row) == pixel(bytes, row * @camera.width + column)
    }
  }
}

pub fn View.new(preface: Preface, depth_map: DepthMap, voxel: Voxel) -> View {
  require depth_map.is_all_of(preface.camera)
  claim if succeeds {
    result.camera.width == depth_map.width
      and result.camera.height == depth_map.height
      and every row in 0..depth_map.height {
        every column in 0..depth_map.width {
          result.picture.depth(column, row) == depth_map.depth(column, row)
        }
      }
  }

  pose = Affine { ..preface.camera.pose, at: preface.camera.pose.at / voxel }
  (camera, unit) = (Camera { ..preface.camera, pose }, preface.unit / voxel)
  to_scanner = preface.to_scanner
  var cropped = Picture.new(depth_map, camera.lens, unit)
  gap = unit / min(camera.lens.focal_x, camera.lens.focal_y)
  counts = Census.new(cropped, gap)
  cell_side = fine_cell_side(cropped, gap)

  // Only a few of very fine patches are ever read, so those are rated one by one.
  if cell_side is some(side) {
    cells = Relief.new(cropped, side)
    clusters = coverage.find(camera, unit, cropped, cells, 4 * side)
    return View {
      camera,
      to_scanner,
      unit,
      picture: cropped,
      census: counts,
      relief: cells,
      clusters,
    }
  }

  cropped.rate_all()
  clusters = coverage.find(camera, unit, cropped, Relief.new(cropped, 8), 8)
  View { camera, to_scanner, unit, picture: cropped, census: counts, relief: none, clusters }
}

// Places a scan as if its file had been shrunk.
pub fn shrunk(preface: Preface, depth_map: DepthMap, voxel: Voxel, factor: Factor) -> View {
  require depth_map.is_all_of(preface.camera)

  if factor == 1 { return View.new(preface, depth_map, voxel) }

  camera = shrink.camera(preface.camera, factor)
  View.new(Preface { ..preface, camera }, shrink.pixels(depth_map, factor), voxel)
}

// Returns the side of the largest cells that are about a voxel wide, unless the pixels are too
// coarse for any. `gap` is the voxels between pixels at a depth of one step. A few rows stand for
// the rest, since the choice only affects the speed.
fn fine_cell_side(cropped: Picture, gap: F64) -> CellSide? {
  var depth = u16(0)
  for row in 1..cropped.height by cropped.height.ceil_div(8) {
    for each in cropped.depths.chunk(row, cropped.width) { depth = max(depth, each) }
  }

  sides: [CellSide; 3] = [16, 8, 4]
  sides.first_where(side => F64(side) * gap * F64(depth) <= max_cell_width)
}

pub fn View.is_same_scan(self, other: View) -> Bool {
  (one, two) = (@picture, other.picture)
  @camera == other.camera
    and @unit == other.unit
    and (one.left, one.top, one.width) == (two.left, two.top, two.width)
    and one.depths == two.depths
}

// Places a scan whose whole file is in memory.
pub fn parse(file: [u8], voxel: Voxel, factor: Factor = 1) -> View {
  claim never panics except ["deep recursion"]
  claim if succeeds and factor == 1 {
    result.has_pixels(file[file.size - 2 * result.camera.width * result.camera.height..])
  }

  preface = scan.parse(file, file.size)
  var depth_map = DepthMap.new(preface.camera.width, preface.camera.height)
  depth_map.add_rows(file[preface.size..])
  shrunk(preface, depth_map, voxel, factor)
}
