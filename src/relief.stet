// A coarse version of a picture, which has the range of depths in each square cell of patches.
must not panic

import cpu/simd512
import ./picture { Picture, head_on, max_rise, min_facing }
import ./simd_width { lanes }

// The range of depths and the lowest facing, among some patches that are evidence.
pub data Summary { nearest: u16, farthest: u16, facing: u16 }

pub const no_evidence = Summary { nearest: 65_535, farthest: 0, facing: 255 }

const lowest_facing = u16((min_facing * head_on).to_int_clamped(0, 255))

pub inline fn Summary.is_empty(self) -> Bool { @farthest == 0 }

inline fn Summary.plus(self, other: Summary) -> Summary {
  Summary {
    nearest: min(@nearest, other.nearest),
    farthest: max(@farthest, other.farthest),
    facing: min(@facing, other.facing),
  }
}

// A square of patches, by its place in the picture.
pub data Tile { column: Size, row: Size, side: TileSide }
pub type TileSide = Int where 1 <= it <= 64

// Summaries as separate lists, which vectors can work on.
pub data Summaries { nearest: List<u16>, farthest: List<u16>, facings: List<u16> }

fn Summaries.new(count: Size, has_facings: Bool) -> Summaries {
  Summaries {
    nearest: List.filled(count, no_evidence.nearest),
    farthest: List.filled(count, no_evidence.farthest),
    facings: List.filled(if has_facings { count } else { 0 }, no_evidence.facing),
  }
}

pub type CellSide = Int where it == 4 or it == 8 or it == 16

// The cells have one more vector at their end, so that a loop may read past a row.
pub data Relief { side: CellSide, width: Size, height: Size, cells: Summaries }

// True if the relief has the cells that `Relief.new` gives this picture.
pub spec fn Relief.fits(self, picture: Picture) -> Bool {
  count = @width * @height + lanes
  @width <= picture.width
    and @height <= picture.height
    and @cells.nearest.size == count
    and @cells.farthest.size == count
    and (@cells.facings.size == count or not picture.is_rated())
}

// If the picture hasn't been rated, any patch that isn't far too steep counts as evidence, and the
// cells have no facings.
pub simd fn Relief.new(picture: Picture, side: CellSide) -> Relief {
  claim result.fits(picture)

  simd512.enable()
  (width, height) = (picture.width / side, (picture.height - 1).ceil_div(side))
  var cells = Summaries.new(width * height + lanes, picture.is_rated())
  var columns = Summaries.new(picture.width, picture.is_rated())
  for row in 0..height {
    columns.clear()
    for patch_row in row * side..min((row + 1) * side, picture.height - 1) {
      if picture.is_rated() {
        columns.add_rated(picture, patch_row)
      } else {
        columns.add_unrated(picture, patch_row)
      }
    }

    merge(edit columns.nearest, edit cells.nearest.chunk(row, width), (a, b) => min(a, b))
    merge(edit columns.farthest, edit cells.farthest.chunk(row, width), (a, b) => max(a, b))
    if picture.is_rated() {
      merge(edit columns.facings, edit cells.facings.chunk(row, width), (a, b) => min(a, b))
    }
  }

  Relief { side, width, height, cells }
}

inline fn Summaries.clear(edit self) {
  @nearest.fill(no_evidence.nearest)
  @farthest.fill(no_evidence.farthest)
  @facings.fill(no_evidence.facing)
}

// Adds a row of patches to the summaries of their columns.
inline fn Summaries.add_rated(edit self, picture: Picture, row: Size) {
  width = picture.width
  (upper, lower) = two_rows(picture, row)
  facings = picture.facings[row * width..][..width]
  edit nearest = @nearest[..width]
  edit farthest = @farthest[..width]
  edit lowest = @facings[..width]
  for at in 0..width {
    (low, high) = depth_range(upper, lower, at)
    is_evidence = facings[at] != 0
    nearest[at] = min(nearest[at], if is_evidence { low } else { no_evidence.nearest })
    farthest[at] = max(farthest[at], if is_evidence { high } else { no_evidence.farthest })
    lowest[at] = min(lowest[at], if is_evidence { u16(facings[at]) } else { no_evidence.facing })
  }
}

inline fn Summaries.add_unrated(edit self, picture: Picture, row: Size) {
  // The most that a patch may rise, in 65,536ths of its depth.
  focal = F64(min(picture.rater.focal_x, picture.rater.focal_y))
  rise = u16((max_rise * 65_536.0 / focal + 1.0).to_int_clamped(0, 65_535))

  width = picture.width
  (upper, lower) = two_rows(picture, row)
  edit nearest = @nearest[..width]
  edit farthest = @farthest[..width]
  for at in 0..width {
    (low, high) = depth_range(upper, lower, at)
    may_be_evidence = (low != 0) & (high - low <= u16((u32(high) * u32(rise)) >> 16))
    nearest[at] = min(nearest[at], if may_be_evidence { low } else { no_evidence.nearest })
    farthest[at] = max(farthest[at], if may_be_evidence { high } else { no_evidence.farthest })
  }
}

// Returns the pixels above and below a row of patches.
inline fn two_rows(picture: Picture, row: Size) -> ([u16], [u16]) {
  Picture { width, depths, .. } = picture
  (depths[row * width..][..width + 1], depths[(row + 1) * width..][..width + 1])
}

inline fn depth_range(upper: [u16], lower: [u16], at: Size) -> (u16, u16) {
  (a, b, c, d) = (upper[at], upper[at + 1], lower[at], lower[at + 1])
  (min(min(a, b), min(c, d)), max(max(a, b), max(c, d)))
}

// Gives each cell the best of its columns, by merging them four or two at a time.
inline fn merge(edit columns: [u16], edit cells: [u16], best: fn(u16, u16) -> u16) {
  var count = columns.size
  while count > 4 * cells.size {
    count /= 2
    for at in 0..count { columns[at] = best(columns[2 * at], columns[2 * at + 1]) }
  }

  fours = columns[..4 * cells.size]
  for at in 0..cells.size {
    cells[at] =
      best(best(fours[4 * at], fours[4 * at + 1]), best(fours[4 * at + 2], fours[4 * at + 3]))
  }
}

// The tile's side has to be a power of two, and its place a multiple of that. The summary is exact
// for a rated picture or for less than a cell, and otherwise may take in more.
pub inline fn Relief.summarize(self, picture: Picture, tile: Tile) -> Summary {
  proved require @fits(picture)

  if tile.side < @side { return summarize_patches(picture, tile) }

  shift = @side.trailing_zeros()
  (left, top, count) = (tile.column >> shift, tile.row >> shift, tile.side >> shift)
  var summary = no_evidence
  for row in top..min(top + count, @height) {
    for at in row * @width + left..row * @width + min(left + count, @width) {
      facing = if picture.is_rated() { @cells.facings[at] } else { lowest_facing }
      summary =
        summary.plus(Summary { nearest: @cells.nearest[at], farthest: @cells.farthest[at], facing })
    }
  }

  summary
}

fn summarize_patches(picture: Picture, tile: Tile) -> Summary {
  var summary = no_evidence
  for row in tile.row..min(tile.row + tile.side, picture.height - 1) {
    (upper, lower) = two_rows(picture, row)
    for column in tile.column..min(tile.column + tile.side, picture.width) {
      facing = u16(picture.facing(column, row))
      (nearest, farthest) = depth_range(upper, lower, column)
      if facing != 0 {
        summary = summary.plus(Summary { nearest, farthest, facing })
      }
    }
  }

  summary
}
