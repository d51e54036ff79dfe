import random
import ../../testing/helpers { Limit, index_of, shape_at }
import ../../testing/plain

test "every plan within the limit is a suspect" (seed: u64, limit: Limit) {
  var rng = random.new(seed)
  tower = plain.random_model(edit rng)
  var index = index_of(tower.listing(edit rng)), sieve = Sieve(limit)
  firsts = tower.designs([], "apartment").map(copies => copies[0])
  for turn, entry in firsts {
    shape = shape_at(edit index, entry.path)
    suspects = sieve.suspects(edit index, shape)
    for plan, earlier in firsts[..turn] {
      missing = earlier.node.pieces_not_in(entry.node)
      extra = entry.node.pieces_not_in(earlier.node)
      expect suspects.has(plan) or max(missing.size, extra.size) > limit
    }

    sieve.add(edit index, shape)
  }
}

// Files all but the last of some flats, and returns the suspects for that one.
fn suspects_among(flats: [Text], limit: Count) -> List<Size> {
  lines = List.filled_by(flats.size, x => "flat at {x} 0 0 \{\n{flats[x]}\n}")
  var index = index_of(lines.join("\n")), sieve = Sieve(limit)
  shapes = index.placements(index.root()).map(flat => flat.shape)
  for shape in shapes[..shapes.size - 1] { sieve.add(edit index, shape) }
  sieve.suspects(edit index, shapes[shapes.size - 1])
}

test "a plan is ruled out once more than the limit of its parts are lacking" {
  flats: List<Text> = [
    "tile clay 3 at 0 0 0",
    "tile clay 4 at 0 0 0",
    "tile clay 2 at 9 0 0",
    "tile clay 3 at 9 0 0",
    "tile cork 3 at 0 0 0",
    "",
    "box at 5 0 0 \{\ntile clay 1 at -5 0 0\n}",
  ]
  expect suspects_among(flats, 2) == [0, 2, 5]
  expect suspects_among(flats, Int.max_value()) == [0, 1, 2, 3, 4, 5]
}

test "a plan is ruled out if a design has all its parts, and too many more" {
  flats = [4, 5, 7].map(count => "tile clay {count} at 0 0 0")
  expect suspects_among(flats, 2) == [1]
}

test "plans that share most of their parts are told apart by the rest" {
  tiles = List.filled_by(200, x => "tile clay 1 at {x} 0 0").join("\n")
  flats = List.filled_by(50, y => "{tiles}\nhook brass 3 at 0 {y} 1")

  // Nothing was known of which parts are rare when the first was filed.
  expect suspects_among(flats + [flats[30]], 2).filter(plan => plan > 0) == [30]
}
