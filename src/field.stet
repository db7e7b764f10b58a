// The signed distance field, of which only the blocks near the surface are stored.
import parallel
import ./block { Block, Sides }
import ./coverage { Cluster }
import ./gauge
import ./grid { Point, PointIndex, PointSet, block_side, index_in_block }
import ./tally { MinScans, Sample }
import ./view { View }

const every_point = PointSet { rows: [0xffff; block_side * block_side] }

pub type Field { pub readonly blocks: List<Block>, indexes: PointIndex }

// Each thread fills whole blocks, from all the scans that come near them, so none needs a lock.
pub fn fuse(views: [View], min_scans: MinScans) -> Field {
  Field.new(parallel.map(find_visitors(views, min_scans), ((at, visitors)) => {
    var block = Block.new(at)
    block.record(every_point, gauge.measure(views, visitors, at, every_point, min_scans))
    block
  }))
}

// Returns each block that enough views come near, with the indexes of those views. A cluster's
// blocks come together, since they read many of the same pixels.
fn find_visitors(views: [View], min_scans: MinScans) -> List<(Point, List<u32>)> {
  var clusters = Map<Point, List<(u32, u64)>>()
  for index, view in views {
    for Cluster { at, blocks } in view.clusters {
      clusters.get_or_insert(at, []).push((u32(index), blocks))
    }
  }

  parallel
    .map(clusters.entry_list().sorted_by(entry => entry.key), entry => {
      var found = List<(Point, List<u32>)>()
      for bit in 0..64 {
        visitors = entry.value.filter_map(((index, blocks)) => if (blocks >> bit) & 1 == 1 {
          index
        } else {
          none
        })

        if visitors.size >= min_scans { found.push((coverage.block_in(entry.key, bit), visitors)) }
      }

      found
    })
    .flatten()
}

// Keeps the blocks that have a known point.
pub fn Field.new(take blocks: List<Block>) -> Field {
  blocks.retain(block => block.sides != Sides {})
  indexes = PointIndex.new(blocks.map(block => block.at))
  Field { blocks, indexes }
}

// Returns a block's index in `blocks`, or none if it isn't stored.
pub inline fn Field.index_of(self, at: Point) -> Size? { @indexes.find(at) }

pub inline fn Field.find(self, at: Point) -> read Block? { @blocks[try @index_of(at)] }

// Returns the sample at a corner of a cut cube.
pub fn Field.sample(self, at: Point) -> Sample {
  (owner, Point { x, y, z }) = at.divide(block_side)
  block = @find(owner) else panic("a cut cube's corners are in stored blocks")
  block.sample(index_in_block(x, y, z))
}
