// Finds the blocks that a scan may have readings for, by putting a box around each tile of patches.
import vectors { Vec3, vec3 }
import ./grid { Point, block_side, point }
import ./picture { Picture, head_on }
import ./relief { Relief, Summary, Tile, TileSide }
import ./scan { Camera }
import ./tally { band }

// A tile whose box is longer than this many voxels is split. It has a jump in depth or very coarse
// pixels, so most of the box would be empty.
const max_box_side = 96.0

// So is one whose side is more than this share of a focal length, since its rays differ too much.
const max_spread = 0.25

// More voxels than the rounding of F32s can move a point within the grid's reach.
const rounding_slack = 0.25

// A cluster is a cube of 64 blocks. A set of them is a u64, in which x changes fastest.
pub const cluster_side = 4

// Some blocks of one cluster. `at` counts clusters.
pub data Cluster { at: Point, blocks: u64 }

// Returns the position of one of a cluster's blocks.
pub fn block_in(cluster: Point, bit: Int) -> Point {
  cluster.times(cluster_side).plus(point(bit % 4, bit / 4 % 4, bit / 16))
}

// The scanner, or something that it saw, is beyond the grid's reach.
pub type OutOfReach {}

// Lengths are in voxels, including the camera's position and `unit`. `side` is the tiles', in
// patches.
pub fn find(
  camera: Camera,
  unit: F64,
  picture: Picture,
  relief: Relief,
  side: TileSide,
) -> List<Cluster> {
  proved require relief.fits(picture)

  if not is_within(camera.pose.at, F64(grid.reach)) { fail OutOfReach {} }

  Camera { lens, pose, .. } = camera
  half_pixel = (pose.linear.x.abs() / lens.focal_x + pose.linear.y.abs() / lens.focal_y) / 2.0
  var search = Search { camera, unit, half_pixel, picture, relief, found: BlockSet {} }
  for row in 0..picture.height - 1 by side {
    for column in 0..picture.width by side {
      tile = Tile { column, row, side }
      summary = relief.summarize(picture, tile)
      if not summary.is_empty() { search.cover(tile, summary) }
    }
  }

  (take search.found).into_clusters()
}

inline fn is_within(vector: Vec3<F64>, limit: F64) -> Bool {
  (vector.x.abs() <= limit) & (vector.y.abs() <= limit) & (vector.z.abs() <= limit)
}

// `half_pixel` is how far half a pixel reaches along each axis, at a depth of 1.
type Search {
  camera: Camera,
  unit: F64,
  half_pixel: Vec3<F64>,
  picture: read Picture,
  relief: read Relief,
  found: BlockSet,
}

fn Search.cover(edit self, tile: Tile, summary: Summary) {
  proved require @relief.fits(@picture)
  require tile.column + tile.side <= 2 * picture.max_side,
    tile.row + tile.side <= 2 * picture.max_side
  claim never panics except ["deep recursion"]
  claim identical(@relief, old @relief) and identical(@picture, old @picture)

  if summary.is_empty() { return }

  // A tile's box is larger than its patches' need to be, so only a patch's can be out of reach.
  (low, high) = @box_around(tile, summary)
  limit = F64(if tile.side == 1 { grid.reach } else { grid.reach - 1 })
  is_beyond = not (is_within(low, limit) & is_within(high, limit))
  is_loose = not is_within(high - low, max_box_side)
    or F64(tile.side) > max_spread * min(@camera.lens.focal_x, @camera.lens.focal_y)
  if tile.side > 1 and (is_beyond or is_loose) {
    side = tile.side / 2
    for quarter in 0..4 {
      part = Tile {
        column: tile.column + quarter % 2 * side,
        row: tile.row + quarter / 2 * side,
        side,
      }

      @cover(part, @relief.summarize(@picture, part))
    }
  } else if is_beyond {
    fail OutOfReach {}
  } else {
    @found.add_box(block_of(low), block_of(high))
  }
}

// Returns the low and high corners of a box around all the points that a tile gives a reading for.
inline fn Search.box_around(self, tile: Tile, summary: Summary) -> (Vec3<F64>, Vec3<F64>) {
  Camera { lens, pose, .. } = @camera
  side = F64(tile.side)

  // The band takes up the most depth along the shortest of the rays that pass through the tile.
  (column, row) = (F64(@picture.left + tile.column), F64(@picture.top + tile.row))
  middle = lens.ray(column + side / 2.0, row + side / 2.0)
  shortest = max(middle.length() - side / min(lens.focal_x, lens.focal_y), 1.0)
  band_depth = band * head_on / (F64(summary.facing) * shortest)
  nearest = F64(summary.nearest) * @unit - band_depth
  farthest = F64(summary.farthest) * @unit + band_depth

  ray = pose.transform_vector(middle)
  (start, end) = (pose.at + ray * nearest, pose.at + ray * farthest)
  margin = @half_pixel * (side * farthest) + vec3(1.0, 1.0, 1.0) * rounding_slack
  (start.min(end) - margin, start.max(end) + margin)
}

inline fn block_of(position: Vec3<F64>) -> Point {
  claim if is_within(position, F64(grid.reach)) { result.is_within(grid.reach) }

  whole = (position / block_side).map(F64.floor)
  point(whole.x.to_int_clamped(), whole.y.to_int_clamped(), whole.z.to_int_clamped())
}

// Nearby tiles mostly touch the same clusters, so a small cache spares the Map most of them.
type BlockSet {
  recent: List<Cluster> = List.filled(1 << 9, Cluster { at: point(0, 0, 0), blocks: 0 }),
  earlier: Map<Point, u64> = Map(),
} where recent.size == 1 << 9

// Adds the blocks from `low` to `high`.
inline fn BlockSet.add_box(edit self, low: Point, high: Point) {
  require low.is_within(grid.reach), high.is_within(grid.reach)

  for z in (low.z >> 2)..=(high.z >> 2) {
    layers = between(z, low.z, high.z, from_z)
    for y in (low.y >> 2)..=(high.y >> 2) {
      rows = layers & between(y, low.y, high.y, from_y)
      for x in (low.x >> 2)..=(high.x >> 2) {
        edit slot = @recent[(x & 7) | ((y & 7) << 3) | ((z & 7) << 6)]
        if slot.at != point(x, y, z) {
          keep(edit @earlier, replace(edit slot, Cluster { at: point(x, y, z), blocks: 0 }))
        }

        slot.blocks |= rows & between(x, low.x, high.x, from_x)
      }
    }
  }
}

fn keep(edit clusters: Map<Point, u64>, cluster: Cluster) {
  if cluster.blocks != 0 { clusters.get_or_insert(cluster.at, 0) |= cluster.blocks }
}

fn BlockSet.into_clusters(take self) -> List<Cluster> {
  var clusters = take @earlier
  for cluster in @recent { keep(edit clusters, cluster) }
  clusters.map((at, blocks) => Cluster { at, blocks })
}

// The blocks of a cluster whose place along one axis is at least 0, 1, 2, 3 or 4.
const from_x: [u64; 5] = [
  ~u64(0),
  0xeeee_eeee_eeee_eeee,
  0xcccc_cccc_cccc_cccc,
  0x8888_8888_8888_8888,
  0,
]

const from_y: [u64; 5] = [
  ~u64(0),
  0xfff0_fff0_fff0_fff0,
  0xff00_ff00_ff00_ff00,
  0xf000_f000_f000_f000,
  0,
]

const from_z: [u64; 5] = [
  ~u64(0),
  0xffff_ffff_ffff_0000,
  0xffff_ffff_0000_0000,
  0xffff_0000_0000_0000,
  0,
]

// Returns the blocks of a cluster that are from `low` to `high` along one axis.
inline fn between(cluster: Int, low: Int, high: Int, from: [u64; 5]) -> u64 {
  first = cluster * cluster_side
  from[max(low - first, 0)] & ~from[min(high + 1 - first, cluster_side)]
}
