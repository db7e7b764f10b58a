// A coarse version of a picture, which has the range of depths in each square cell of patches.
import cpu/simd512
import ./picture { Picture, lanes }

// The range of depths and the lowest facing, among some patches that are evidence.
pub data Summary { nearest: u16, farthest: u16, facing: u16 }

pub const no_evidence = Summary { nearest: 65_535, farthest: 0, facing: 255 }

inline fn Summary.plus(self, other: Summary) -> Summary {
  Summary {
    nearest: min(@nearest, other.nearest),
    farthest: max(@farthest, other.farthest),
    facing: min(@facing, other.facing),
  }
}

// A square of patches, by its place in the picture.
pub data Tile { column: Size, row: Size, side: Size }

// Summaries as separate lists, which vectors can work on.
pub data Summaries { nearest: List<u16>, farthest: List<u16>, facings: List<u16> }

fn Summaries.new(count: Size) -> Summaries {
  Summaries {
    nearest: List.filled(count, no_evidence.nearest),
    farthest: List.filled(count, no_evidence.farthest),
    facings: List.filled(count, no_evidence.facing),
  }
}

pub type CellSide = Int where it == 4 or it == 8 or it == 16

// The cells have one more vector at their end, so that a loop may read past a row.
pub data Relief { side: CellSide, width: Size, height: Size, cells: Summaries }

pub simd fn Relief.new(picture: Picture, side: CellSide) -> Relief {
  simd512.enable()
  (width, height) = (picture.width / side, (picture.height - 1).ceil_div(side))
  var cells = Summaries.new(width * height + lanes), columns = Summaries.new(picture.width)
  for row in 0..height {
    summarize_columns(picture, row * side, side, edit columns)
    merge(edit columns.nearest, edit cells.nearest.chunk(row, width), (a, b) => min(a, b))
    merge(edit columns.farthest, edit cells.farthest.chunk(row, width), (a, b) => max(a, b))
    merge(edit columns.facings, edit cells.facings.chunk(row, width), (a, b) => min(a, b))
  }

  Relief { side, width, height, cells }
}

// Summarizes each column of the patches in a row of cells.
inline fn summarize_columns(
  picture: Picture,
  first_row: Size,
  side: Size,
  edit columns: Summaries,
) {
  Picture { width, height, depths, facings, .. } = picture
  edit nearest = columns.nearest[..width]
  edit farthest = columns.farthest[..width]
  edit lowest = columns.facings[..width]
  nearest.fill(no_evidence.nearest)
  farthest.fill(no_evidence.farthest)
  lowest.fill(no_evidence.facing)
  for row in first_row..min(first_row + side, height - 1) {
    (upper, lower) = (depths[row * width..][..width + 1], depths[(row + 1) * width..][..width + 1])
    ratings = facings[row * width..][..width]
    for at in 0..width {
      patch = summarize_patch(upper, lower, ratings, at)
      nearest[at] = min(nearest[at], patch.nearest)
      farthest[at] = max(farthest[at], patch.farthest)
      lowest[at] = min(lowest[at], patch.facing)
    }
  }
}

inline fn summarize_patch(upper: [u16], lower: [u16], facings: [u8], at: Size) -> Summary {
  (a, b, c, d) = (upper[at], upper[at + 1], lower[at], lower[at + 1])
  is_evidence = facings[at] != 0
  Summary {
    nearest: if is_evidence { min(min(a, b), min(c, d)) } else { no_evidence.nearest },
    farthest: if is_evidence { max(max(a, b), max(c, d)) } else { no_evidence.farthest },
    facing: if is_evidence { u16(facings[at]) } else { no_evidence.facing },
  }
}

// Gives each cell the best of its columns, by merging them four or two at a time.
inline fn merge(edit columns: [u16], edit cells: [u16], best: fn(u16, u16) -> u16) {
  var count = columns.size
  while count > 4 * cells.size {
    count /= 2
    for at in 0..count { columns[at] = best(columns[2 * at], columns[2 * at + 1]) }
  }

  fours = columns[..4 * cells.size]
  for at in 0..cells.size {
    cells[at] =
      best(best(fours[4 * at], fours[4 * at + 1]), best(fours[4 * at + 2], fours[4 * at + 3]))
  }
}

// The tile's side has to be a power of two, and its place a multiple of that.
pub inline fn Relief.summarize(self, picture: Picture, tile: Tile) -> Summary {
  if tile.side < @side { return summarize_patches(picture, tile) }

  shift = @side.trailing_zeros()
  (left, top, count) = (tile.column >> shift, tile.row >> shift, tile.side >> shift)
  var summary = no_evidence
  for row in top..min(top + count, @height) {
    for at in row * @width + left..row * @width + min(left + count, @width) {
      summary = summary.plus(Summary {
        nearest: @cells.nearest[at],
        farthest: @cells.farthest[at],
        facing: @cells.facings[at],
      })
    }
  }

  summary
}

fn summarize_patches(picture: Picture, tile: Tile) -> Summary {
  Picture { width, height, depths, facings, .. } = picture
  var summary = no_evidence
  for row in tile.row..min(tile.row + tile.side, height - 1) {
    (upper, lower) = (depths[row * width..], depths[(row + 1) * width..])
    for column in tile.column..min(tile.column + tile.side, width) {
      summary = summary.plus(summarize_patch(upper, lower, facings[row * width..], column))
    }
  }

  summary
}
