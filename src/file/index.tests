import random
import ../testing/helpers { index_of }
import ../testing/plain

test "the whole model's counts are those of the unfolded one" (seed: u64) {
  var rng = random.new(seed)
  tower = plain.random_model(edit rng)
  var index = index_of(tower.listing(edit rng))
  expect index.count([index.root()], :material) == tower.materials()
  expect index.count([index.root()], :kind) == tower.kinds()
}

test "an empty model has nothing to count" {
  var index = index_of("")
  expect index.count([index.root()], each(Grouping.all)) == []
}

test "the largest model is counted exactly" {
  var index = index_of("tile clay 9223372036854775805 at 0 0 0\nbrick clay 1 at 0 0 0")
  expect index.count([index.root()], :material) == [("clay", 9223372036854775806)]
}
