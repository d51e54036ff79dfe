import random
import ../testing/helpers { index_of, pieces, shape_at }
import ../testing/plain

fn compare(edit index: Index, usual: Str, other: Str, limit: Int) -> Difference? {
  var comparer = Comparer(index, limit)
  shapes = (shape_at(edit index, usual), shape_at(edit index, other))
  comparer.difference(edit index, shapes.0, shapes.1)
}

test "any two assemblies differ as the unfolded ones do" (seed: u64) {
  var rng = random.new(seed)
  tower = plain.random_model(edit rng)
  var index = index_of(tower.listing(edit rng))
  assemblies = tower.entries().filter(entry => entry.node.material is none)
  for _ in 0..6 {
    usual = assemblies[rng.below(assemblies.size)]
    other = assemblies[rng.below(assemblies.size)]
    missing = usual.node.pieces_not_in(other.node)
    extra = other.node.pieces_not_in(usual.node)
    size = max(missing.size, extra.size)

    found = compare(edit index, usual.path, other.path, size) else panic("it's within the limit")
    expect pieces(index, found.missing) == missing and pieces(index, found.extra) == extra
    expect found.size() == size
    if size > 0 {
      expect compare(edit index, usual.path, other.path, size - 1) is none
    }
  }
}

test "the same parts in the same places don't differ, however they're grouped" {
  var index = index_of("""
    flat at 0 0 0 \{
      tile clay 2 at 5 5 5
    }
    flat at 9 0 0 \{
      tile clay 1 at 5 5 5
      room at 7 7 7 \{
        tile clay 1 at -2 -2 -2
      }
    }
    """)
  expect compare(edit index, "flat:1", "flat:2", 0) == Difference {}
}
