import random

// The widths go to both sides of what fits in a key, and narrow ones make ties.
type Width = Int where 0 <= it <= 24

test "packed keys sort as the fields do" (seed: u64, size: u8, widths: [Width; 4]) {
  var rng = random.new(seed)
  placements = List.filled_by(size, slot => {
    [z, y, x, shape] = widths.map(width => rng.below(1 << width)) else panic("there are four")
    Placement { offset: Offset { z: z - 5, y: -y, x: x + (1 << 40) }, shape, copies: slot + 1 }
  })

  expect sorted(placements) == plain_sorted(placements)
}

test "one field at the edge of what fits" {
  high = each((1 << 61) - 1, 1 << 61, Int.max_value())
  low = each(-(1 << 61), Int.min_value())
  placements =
    [high, low, 0].map(x => Placement { offset: Offset { x, y: 0, z: 0 }, shape: 0, copies: 1 })
  expect sorted(placements).map(placement => placement.offset.x) == [low, 0, high]
}
