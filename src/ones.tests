test "each set bit is found by its rank" (word: u32) {
  positions = List.filled_by(32, at => at).filter(at => ((word >> at) & 1) == 1)
  expect List.filled_by(positions.size, rank => find(word, rank)) == positions
}
