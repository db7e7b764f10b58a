// The signed distance field, of which only the blocks near the surface are stored.
import parallel
import ./coverage { Cluster }
import ./gauge
import ./grid { Point, PointSet, block_volume }
import ./tally { MinScans, Sample, Tally, unknown }
import ./view { View }

const every_point = PointSet { words: [~u64(0); block_volume / 64] }

// `at` counts blocks, so the block's first point is at 8 times that.
pub data Block { at: Point, samples: [Sample; block_volume] }

// The blocks are sorted by position. All later steps go through them in that order, which owes
// nothing to the order of the scans or to which thread finished first.
pub type Field { pub readonly blocks: List<Block>, indexes: Map<Point, Int> }

// Each thread fills whole blocks, from all the scans that come near them, so none needs a lock.
pub fn fuse(views: [View], min_scans: MinScans) -> Field {
  blocks = parallel.map(find_visitors(views, min_scans), ((at, visitors)) => {
    var samples = [unknown; block_volume]
    samples.copy_from(gauge.measure(views, visitors, at, every_point, min_scans))
    Block { at, samples }
  })

  Field.new(blocks.sorted_by(block => block.at))
}

// Returns each block that enough views come near, with the indexes of those views. A cluster's
// blocks come together, since they read many of the same pixels.
fn find_visitors(views: [View], min_scans: MinScans) -> List<(Point, List<u32>)> {
  var clusters = Map<Point, List<(u32, u64)>>()
  for index, view in views {
    for Cluster { at, blocks } in view.clusters {
      clusters.get_or_insert(at, []).push((u32(index), blocks))
    }
  }

  parallel
    .map(clusters.entry_list().sorted_by(entry => entry.key), entry => {
      var found = List<(Point, List<u32>)>()
      for bit in 0..64 {
        visitors = entry.value.filter_map(((index, blocks)) => if (blocks >> bit) & 1 == 1 {
          index
        } else {
          none
        })

        if visitors.size >= min_scans { found.push((coverage.block_in(entry.key, bit), visitors)) }
      }

      found
    })
    .flatten()
}

// Keeps the blocks that have a known point.
pub fn Field.new(take blocks: List<Block>) -> Field {
  require every k in 1..blocks.size { blocks[k - 1].at < blocks[k].at }

  blocks.retain(block => block.samples.any(sample => sample != unknown))
  var indexes = Map<Point, Int>()
  for index, block in blocks { indexes[block.at] = index }
  Field { blocks, indexes }
}

// Returns a block's index in `blocks`, or none if it isn't stored.
pub fn Field.find(self, at: Point) -> Int? { @indexes.get(at) }
