import random
import ../../testing/helpers { index_of, scope_of }
import ../../testing/plain

test "the designs and their copies are those of the unfolded model" (seed: u64, of_doors: Bool) {
  var rng = random.new(seed)
  tower = plain.random_model(edit rng)
  paths = tower.random_paths(edit rng)
  kind = if of_doors { "door" } else { "apartment" }
  expected = tower.designs(paths, kind)

  var index = index_of(tower.listing(edit rng))
  designs = Designs.find(edit index, scope_of(paths.join(" ")), kind)
  expect designs.in_turn.map(design => design.copies) == expected.map(entries => entries.size)

  in_full = designs.in_turn.map(design => design.shape).filter(_ => rng.below(2) == 0)
  copies = designs.locate(in_full)
  for turn, design in designs.in_turn {
    for nth in 0..if in_full.has(design.shape) { design.copies } else { 1 } {
      expect route.text(copies.path(index, design.shape, nth)) == expected[turn][nth].path
    }
  }
}

test "a design's later copies are visited only if they're wanted" {
  flat = "flat at 0 0 0 \{\n}\n"
  odd_flat = "flat at 1 0 0 \{\ntile clay 1 at 0 0 0\n}\n"
  floor = "floor at 0 0 0 \{\n{flat.repeat(9)}}\n"
  var index = index_of(floor.repeat(9) + "floor at 0 0 1 \{\n{flat}{odd_flat}{odd_flat}}")
  designs = Designs.find(edit index, scope_of(""), "flat")
  expect designs.in_turn.map(design => design.copies) == [82, 2]

  // These are the root, two floors, one plain flat and both odd ones.
  expect designs.locate([designs.in_turn[1].shape]).visits.size == 6
}
