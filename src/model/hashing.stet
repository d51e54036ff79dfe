// Quick hashes. Whatever they find is then compared in full, so a collision only costs time.
import ./shapes { Placement }

// This loses all of one number if the other is 0, which no piece of a line is.
pub inline fn fold_product(a: u64, b: u64) -> u64 { a.mul_high(b) ^ (a *% b) }

pub inline fn mix(a: u64, b: u64) -> u64 {
  fold_product(a ^ 0x9e37_79b9_7f4a_7c15, b ^ 0xd1b5_4a32_d192_ed03)
}

pub inline fn of_placement(placement: Placement) -> u64 {
  Placement { offset, shape, copies } = placement
  mix(
    u64.wrap(offset.x) *% 0xa076_1d64_78bd_642f
      +% u64.wrap(offset.z) *% 0xe703_7ed1_a0b4_28db
      +% u64(copies),
    u64.wrap(offset.y) *% 0x8ebc_6af0_9c88_c6e3 +% u64(shape),
  )
}

// Remembers recent hashes, roughly, to guess whether something is worth keeping.
pub type Sightings { tags: List<u16> = List.filled(1 << 16, 0) } where tags.size == 1 << 16

pub fn Sightings.new() -> Sightings { Sightings {} }

pub inline fn Sightings.is_repeat(edit self, hash: u64) -> Bool {
  tag = u16(hash >> 48)
  replace(edit @tags[u16.wrap(hash >> 32)], tag) == tag
}
