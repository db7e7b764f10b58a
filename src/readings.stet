// Collects a scan's rows as its file is read, without the pixels at their ends that have no
// reading.
import masks
import cpu/simd512
import ./scan { Side }

// A row's pixels from its first reading to its last, as they were in the file.
data Span { first_column: Size, bytes: List<u8> }

// Some columns or rows, from `start` up to `end`.
pub data Range { start: Size = 0, end: Size = 0 }

pub fn Range.size(self) -> Size { @end - @start }

fn Range.including(self, other: Range) -> Range {
  if @size() == 0 {
    other
  } else {
    Range { start: min(@start, other.start), end: max(@end, other.end) }
  }
}

pub type Readings {
  width: Side,
  spans: List<Span> = [],
  pub readonly columns: Range = Range {},  // These two have all the readings.
  pub readonly rows: Range = Range {},
}

pub fn Readings.new(width: Side) -> Readings { Readings { width } }

pub simd fn Readings.add_rows(edit self, pixels: [u8]) {
  require pixels.size % (2 * @width) == 0

  simd512.enable()
  for row in pixels.chunks(2 * @width) {
    start = skip_zeros(row) / 2
    end = start + skip_zeros_back(row[2 * start..]).ceil_div(2)
    if end > start {
      @columns = @columns.including(Range { start, end })
      @rows = @rows.including(Range { start: @spans.size, end: @spans.size + 1 })
    }

    @spans.push(Span { first_column: start, bytes: copy row[2 * start..2 * end] })
  }
}

// Returns where the first byte that isn't 0 is, or the size if there's none.
inline fn skip_zeros(bytes: [u8]) -> Size {
  var at = 0
  while at + 64 <= bytes.size {
    found = masks.bitmask_x64(k => bytes[at + k] != 0)
    if found != 0 { return at + found.trailing_zeros() }
    at += 64
  }

  at + (bytes[at..].find_where(byte => byte != 0) else bytes.size - at)
}

// Returns the size without the zeros at the end.
inline fn skip_zeros_back(bytes: [u8]) -> Size {
  var end = bytes.size
  while end >= 64 {
    found = masks.bitmask_x64(k => bytes[end - 64 + k] != 0)
    if found != 0 { return end - found.leading_zeros() }
    end -= 64
  }

  (bytes[..end].find_last_where(byte => byte != 0) else -1) + 1
}

// Writes a row's readings into `depths`, which has a pixel for each of `columns`.
pub simd fn Readings.copy_row(self, row: Size, edit depths: [u16]) {
  simd512.enable()
  Span { first_column, bytes } = @spans[row]
  if bytes.is_empty() { return }

  edit to = depths[first_column - @columns.start..][..bytes.size / 2]
  for at in 0..to.size { to[at] = bytes.load_be16(2 * at) }
}
