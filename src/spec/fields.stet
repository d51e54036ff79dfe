// Lemmas on fields of bits. Those with several shifts are proved one bit at a time.
import cursor/low_bits { bit_at, low_mask, word_at }
import ./codes { field }

proof fn same_bits(a: u64, b: u64) {
  require every i in 0..64 { has_bit(a, i) == has_bit(b, i) }
  claim a == b by bits
}

proof fn field_bits(bytes: [u8], at: Int, width: Int) {
  require 0 <= width <= 64
  claim every i in 0..64 {
    has_bit(field(bytes, at, width), i) == (i < width and bit_at(bytes, at + i) == 1)
  }

  low_bits.word_at_matches(bytes, at)
  masked_bits(word_at(bytes, at), width)
}

proof fn masked_bits(word: u64, width: Int) {
  require 0 <= width <= 64
  claim every i in 0..64 {
    has_bit(word & low_mask(width), i) == (i < width and has_bit(word, i))
  }
}

proof fn lowered_bits(word: u64, places: Int) {
  require 0 <= places < 64
  claim every i in 0..64 { has_bit(word >> places, i) == has_bit(word, i + places) }
}

pub proof fn part_of_field(bytes: [u8], at: Int, whole: Int, skipped: Int, width: Int) {
  require 0 <= skipped < 64, 0 <= width, skipped + width <= whole <= 64
  claim field(bytes, at + skipped, width) == (field(bytes, at, whole) >> skipped) & low_mask(width)

  field_bits(bytes, at, whole)
  field_bits(bytes, at + skipped, width)
  masked_bits(field(bytes, at, whole) >> skipped, width)
  same_bits(
    field(bytes, at + skipped, width),
    (field(bytes, at, whole) >> skipped) & low_mask(width),
  )
}

pub proof fn start_of_field(bytes: [u8], at: Int, whole: Int, width: Int) {
  require 0 <= width <= whole <= 64
  claim field(bytes, at, width) == field(bytes, at, whole) & low_mask(width)

  part_of_field(bytes, at, whole, 0, width)
}

pub proof fn fields_join(bytes: [u8], at: Int, low: Int, high: Int) {
  require 0 <= low < 64, 0 <= high, low + high <= 64
  claim field(bytes, at, low + high)
    == field(bytes, at, low) | (field(bytes, at + low, high) <<% low)

  field_bits(bytes, at, low + high)
  field_bits(bytes, at, low)
  field_bits(bytes, at + low, high)
  same_bits(
    field(bytes, at, low + high),
    field(bytes, at, low) | (field(bytes, at + low, high) <<% low),
  )
}

// Two fields that were written as one are there to be read apart.
pub proof fn field_splits(
  bytes: [u8],
  at: Int,
  low: u64,
  low_width: Int,
  high: u64,
  high_width: Int,
) {
  require 0 <= low_width < 64, 0 <= high_width, low_width + high_width <= 64
  require low & low_mask(low_width) == low, high & low_mask(high_width) == high
  require field(bytes, at, low_width + high_width) == low | (high <<% low_width)
  claim field(bytes, at, low_width) == low and field(bytes, at + low_width, high_width) == high

  field_bits(bytes, at, low_width + high_width)
  field_bits(bytes, at, low_width)
  field_bits(bytes, at + low_width, high_width)
  masked_bits(high, high_width)
  same_bits(field(bytes, at, low_width), low)

  same_bits(field(bytes, at + low_width, high_width), high)
}

// The same, where they fill a word and the rest of the high one is in the next.
pub proof fn field_spills(
  bytes: [u8],
  at: Int,
  low: u64,
  low_width: Int,
  high: u64,
  high_width: Int,
) {
  require 0 <= low_width < 64, high_width <= 64, low_width + high_width >= 64
  require low & low_mask(low_width) == low, high & low_mask(high_width) == high
  require field(bytes, at, 64) == low | (high <<% low_width)
  require field(bytes, at + 64, low_width + high_width - 64) == (high >> 1) >> (63 - low_width)
  claim field(bytes, at, low_width) == low and field(bytes, at + low_width, high_width) == high

  field_bits(bytes, at, 64)
  field_bits(bytes, at + 64, low_width + high_width - 64)
  field_bits(bytes, at, low_width)
  field_bits(bytes, at + low_width, high_width)
  masked_bits(low, low_width)
  masked_bits(high, high_width)
  lowered_bits(high, 1)
  lowered_bits(high >> 1, 63 - low_width)
  same_bits(field(bytes, at, low_width), low)
  prove every i in 0..64 - low_width {
    has_bit(low | (high <<% low_width), i + low_width) == has_bit(high, i)
  }

  same_bits(field(bytes, at + low_width, high_width), high)
}

pub proof fn loads_field(bytes: [u8], at: Int, word: u64) {
  require has_le64(bytes, at, word)
  claim field(bytes, 8 * at, 64) == word

  low_bits.matching_word_is_unique(word, bytes, 8 * at)
}

// A word that was cut short after its last bit has that field.
pub proof fn ends_with_field(bytes: [u8], at: Int, word: u64, width: Int) {
  require 0 <= at,
    0 <= width < 64,
    word & low_mask(width) == word,
    bytes.size == at + (width + 7) / 8
  require every k in 0..(width + 7) / 8 { bytes[at + k] == u8.wrap(word >> (8 * k)) }
  claim field(bytes, 8 * at, width) == word

  low_bits.same_bytes_match(word, bytes, at)
  low_bits.matching_word_is_unique(word, bytes, 8 * at)
}

pub proof fn peeks_field(bytes: [u8], at: Int) {
  require at >= 0
  claim (word_at(bytes, 8 * (at >> 3)) >> (at & 7)) & low_mask(57) == field(bytes, at, 57)

  part_of_field(bytes, 8 * (at >> 3), 64, at & 7, 57)
}

// Zeros and a 1 say how long a number is.
pub proof fn counts_zeros(bytes: [u8], at: Int, zeros: Int) {
  require 0 <= zeros <= 32, field(bytes, at, zeros + 1) == u64(1) <<% zeros
  claim field(bytes, at, 33).trailing_zeros() == zeros

  start_of_field(bytes, at, 33, zeros + 1)
}
