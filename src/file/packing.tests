import random

// Returns the packed size.
fn reads_back(placements: [Placement]) -> Size {
  var out = Writer()
  in_order = placements.sorted_by(placement => placement.offset)
  put(edit out, in_order)
  bytes = out.finish()
  var input = Reader(bytes)
  expect read(edit input) == in_order
  input.finish()
  bytes.size
}

fn tile_at(x: Int, y: Int, z: Int) -> Placement {
  Placement { offset: Offset { x, y, z }, shape: 7, copies: 1 }
}

test "any placements read back" (placements: List<Placement>) { _ = reads_back(placements) }

test "placements on a lattice read back" (seed: u64, size: u8, low: i32) {
  var rng = random.new(seed)
  steps = List.filled_by(3, _ => 1 + rng.below(400))
  points = List.filled_by(3, _ => 1 << rng.below(24))
  _ = reads_back(List.filled_by(size, _ => {
    at = List.filled_by(3, axis => low + steps[axis] * rng.below(points[axis]))
    Placement { ..tile_at(at[0], at[1], at[2]), shape: rng.below(9), copies: 1 + rng.below(2) }
  }))
}

test "a lattice at the edge of what an Int can number" {
  high = each(Int.max_value() - 1, Int.max_value())
  low = each(Int.min_value(), -1, 0, 1)
  _ = reads_back([tile_at(low, 0, 0), tile_at(2, each(0, 1), 0), tile_at(high, 0, 0)])
}

test "400 tiles in a grid take under 30 bytes" {
  expect reads_back(List.filled_by(400, n => tile_at(300 * (n % 20), 300 * (n / 20), 0))) < 30
}

test "no bytes make reading panic" (bytes: List<u8>) {
  var input = Reader(bytes)
  _ = read(edit input) catch _ { return }
}
