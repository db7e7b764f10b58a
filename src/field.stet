// The signed distance field, of which only the blocks near the surface are stored.
import parallel
import ./grid { Point, block_volume }
import ./tally { MinScans, Sample, Tally, unknown }
import ./view { View }

// Merging the parts is left to one thread, so there are only a few.
const visitor_parts = 4

// `at` counts blocks, so the block's first point is at 8 times that.
pub data Block { at: Point, samples: [Sample; block_volume] }

// The blocks are sorted by position. All later steps go through them in that order, which owes
// nothing to the order of the scans or to which thread finished first.
pub type Field { pub readonly blocks: List<Block>, indexes: Map<Point, Int> }

// Each thread fills whole blocks, from all the scans that come near them, so none needs a lock.
pub fn fuse(views: [View], min_scans: MinScans) -> Field {
  var visitors = find_visitors(views)
  visitors.retain((_, indexes) => indexes.size >= min_scans)
  var blocks = visitors.keys().sorted().map(at => Block { at, samples: [unknown; block_volume] })
  blocks.parallel_each((_, edit block) => {
    var tallies = [Tally.new(); block_volume]
    indexes = visitors.get(block.at) else panic("each block came from a key")
    for index in indexes { views[index].measure(block.at, edit tallies) }
    for k in 0..block_volume { block.samples[k] = tallies[k].sample(min_scans) }
  })

  Field.new(blocks)
}

// Returns the indexes of the views that come near each block.
fn find_visitors(views: [View]) -> Map<Point, List<Int>> {
  parallel.fold(
    views.size,
    visitor_parts,
    Map<Point, List<Int>>(),
    (edit visitors, index) => {
      for at in views[index].blocks { visitors.get_or_insert(at, []).push(index) }
    },
    (edit visitors, take more) => {
      for at, indexes in more { visitors.get_or_insert(at, []).extend(indexes) }
    },
  )
}

// Keeps the blocks that have a known point.
pub fn Field.new(take blocks: List<Block>) -> Field {
  require every k in 1..blocks.size { blocks[k - 1].at < blocks[k].at }

  blocks.retain(block => block.samples.any(sample => sample != unknown))
  var indexes = Map<Point, Int>()
  for index, block in blocks { indexes[block.at] = index }
  Field { blocks, indexes }
}

// Returns a block's index in `blocks`, or none if it isn't stored.
pub fn Field.find(self, at: Point) -> Int? { @indexes.get(at) }
