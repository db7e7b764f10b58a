// Collects a scan's rows as its file is read, without the pixels at their ends that have no
// reading.
must not panic

import masks
import cpu/simd512
import ./scan { Camera, Side }

// A row's pixels from its first reading to its last, as they were in the file.
data Span { first_column: Size, bytes: List<u8> }

spec fn Span.depth(self, column: Int) -> Int { pixel(@bytes, column - @first_column) }

// One of a file's pixels, or 0 if it's beyond their ends.
pub spec fn pixel(bytes: [u8], index: Int) -> Int {
  if 0 <= index and 2 * index + 1 < bytes.size {
    256 * bytes[2 * index] + bytes[2 * index + 1]
  } else {
    0
  }
}

// Some columns or rows, from `start` up to `end`.
pub data Range { start: Size = 0, end: Size = 0 } where start <= end

pub fn Range.size(self) -> Size { @end - @start }

fn Range.including(self, other: Range) -> Range {
  if @size() == 0 {
    other
  } else {
    Range { start: min(@start, other.start), end: max(@end, other.end) }
  }
}

pub type DepthMap {
  pub readonly width: Side,
  pub readonly height: Side,
  spans: List<Span> = [],
  pub readonly columns: Range = Range {},  // These two have all the readings.
  pub readonly rows: Range = Range {},
}
  claim @columns.end <= @width and @rows.end <= @spans.size <= @height
  claim every row, span in @spans {
    span.bytes.is_empty()
      or @rows.start <= row < @rows.end
        and @columns.start <= span.first_column
        and 2 * span.first_column + span.bytes.size <= 2 * @columns.end
  }

pub fn DepthMap.new(width: Side, height: Side) -> DepthMap { DepthMap { width, height } }

pub inline fn DepthMap.row_count(self) -> Size { @spans.size }

pub inline fn DepthMap.is_all_of(self, camera: Camera) -> Bool {
  @width == camera.width and @height == camera.height and @row_count() == @height
}

// The depth at any column and row, which is 0 where there's no reading.
pub spec fn DepthMap.depth(self, column: Int, row: Int) -> Int {
  if 0 <= row < @spans.size { @spans[row].depth(column) } else { 0 }
}

pub simd fn DepthMap.add_rows(edit self, pixels: [u8]) {
  require pixels.size % (2 * @width) == 0, @row_count() + pixels.size / (2 * @width) <= @height
  claim @width == old @width and @height == old @height
  claim @row_count() == old @row_count() + pixels.size / (2 * @width)
  claim every row in 0..@row_count() {
    every column in 0..@width {
      @depth(column, row)
        == if row < old @row_count() {
          (old self).depth(column, row)
        } else {
          pixel(pixels, (row - old @row_count()) * @width + column)
        }
    }
  }

  simd512.enable()
  for number in 0..pixels.size / (2 * @width) { @add_row(pixels.chunk(number, 2 * @width)) }
}

inline fn DepthMap.add_row(edit self, row: [u8]) {
  require row.size == 2 * @width, @spans.size < @height
  claim @width == old @width and @height == old @height
  claim @spans.size == old @spans.size + 1 and @spans[..old @spans.size] == old @spans
  claim every column in 0..@width { @depth(column, old @spans.size) == pixel(row, column) }

  start = skip_zeros(row) / 2
  end = start + skip_zeros_back(row[2 * start..]).ceil_div(2)
  if end > start {
    @columns = @columns.including(Range { start, end })
    @rows = @rows.including(Range { start: @spans.size, end: @spans.size + 1 })
  }

  @spans.push(Span { first_column: start, bytes: copy row[2 * start..2 * end] })
}

// Returns where the first byte that isn't 0 is, or the size if there's none.
inline fn skip_zeros(bytes: [u8]) -> Size {
  claim result <= bytes.size and every at in 0..result { bytes[at] == 0 }

  var at = 0
  while at + 64 <= bytes.size {
    found = masks.bitmask_x64(k => bytes[at + k] != 0)
    if found != 0 { return at + found.trailing_zeros() }
    at += 64
  }

  at + (bytes[at..].find_where(byte => byte != 0) else bytes.size - at)
}

// Returns the size without the zeros at the end.
inline fn skip_zeros_back(bytes: [u8]) -> Size {
  claim result <= bytes.size and every at in result..bytes.size { bytes[at] == 0 }

  var end = bytes.size
  while end >= 64 {
    found = masks.bitmask_x64(k => bytes[end - 64 + k] != 0)
    if found != 0 { return end - found.leading_zeros() }
    end -= 64
  }

  (bytes[..end].find_last_where(byte => byte != 0) else -1) + 1
}

// Writes a row's readings into `depths`, which has a 0 for each of `columns`.
pub simd fn DepthMap.copy_row(self, row: Size, edit depths: [u16]) {
  require row < @row_count(), depths.size >= @columns.size()
  proved require every depth in depths { depth == 0 }
  claim every at, depth in depths { depth == @depth(@columns.start + at, row) }

  simd512.enable()
  Span { first_column, bytes } = @spans[row]
  if bytes.is_empty() { return }

  edit to = depths[first_column - @columns.start..][..bytes.size / 2]
  for at in 0..to.size { to[at] = bytes.load_be16(2 * at) }
}
