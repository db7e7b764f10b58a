// Counts the bits that are set in part of a word.

// Returns how many of the lowest `count` bits are set.
pub inline fn below(word: u64, count: Int) -> Int {
  require 0 <= count < 64
  claim result == count_ones(word, count)

  low = word & ((u64(1) << count) - 1)
  proof same_bits_count_the_same(word, 0, low, count)
  proof zeros_add_nothing(low, count, 64)
  low.count_ones()
}

// Returns the position of the set bit that has `rank` others below it.
pub inline fn find(word: u32, rank: Int) -> Int {
  claim 0 <= result < 32

  var at = 0
  for step in [16, 8, 4, 2, 1] {
    at += if below(word, at + step) <= rank { step } else { 0 }
  }

  at
}

pub proof fn zeros_add_nothing(word: u64, start: Int, end: Int) {
  require 0 <= start <= end <= 64, every k in start..end { not has_bit(word, k) }
  claim count_ones(word, end) == count_ones(word, start)
}

pub proof fn same_bits_count_the_same(word: u64, start: Int, part: u64, count: Int) {
  require 0 <= start, 0 <= count, start + count <= 64
  require every k in 0..count { has_bit(part, k) == has_bit(word, start + k) }
  claim count_ones(word, start + count) == count_ones(word, start) + count_ones(part, count)

  if count > 0 { same_bits_count_the_same(word, start, part, count - 1) }
}
