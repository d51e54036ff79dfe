import random
import ./helpers { index_of, unpacked_of }
import ./plain
import ./shapes { Folded, Total }
import ./unpacked { Unpacked }

table Wanted | kind: Str? {
  parts      | none
  doors      | "door"
  apartments | "apartment"
  hinges     | "hinge"
}

test "every number and path is that of the unfolded model" (seed: u64, wanted: Wanted) {
  var rng = random.new(seed)
  tower = plain.random_model(edit rng)
  var index = index_of(tower.listing(edit rng))
  var number = 0
  for entry in tower.entries() {
    path = route.parse(entry.path) else panic("the reference's paths are well formed")
    is_counted = if wanted.kind is some(kind) {
      entry.node.kind == kind
    } else {
      entry.node.material is not none
    }

    if is_counted {
      number += 1
      position = Position { x: entry.node.x, y: entry.node.y, z: entry.node.z }
      expect locate(edit index, wanted.kind, number) == Located { path, position }
      expect number_of(edit index, wanted.kind, path) == number
    } else {
      expect number_of(edit index, wanted.kind, path) fails NotNumbered {}
    }
  }

  for outside in [Int.min_value(), 0, number + 1] {
    expect locate(edit index, wanted.kind, outside) fails OutOfRange { count } and count == number
  }
}

test "the last of the most parts that a model can have" {
  var index = index_of("tile clay 9223372036854775805 at 0 0 0\ntile slate 1 at 0 0 1")
  last = [Step { kind: "tile", ordinal: 9223372036854775806 }]
  var second = index_of("tile slate 1 at 0 0 1\ntile clay 9223372036854775805 at 0 0 0")
  expect there_and_back(edit index, edit second, none, 9223372036854775806) == 9223372036854775806
  expect locate(edit index, none, 9223372036854775806).path == last
  expect number_of(edit index, none, last) == 9223372036854775806
}

test "totals that promise a part that isn't there are reported as damage" {
  real = unpacked_of("hinge steel 1 at 0 0 0\ntile clay 1 at 0 0 0")
  var totals = copy real.totals
  totals[real.shapes.size - 1] = [Total { label: 0, count: 1 }, Total { label: 1, count: 2 }]
  forged = Unpacked.restore(Folded { labels: real.labels, shapes: real.shapes }, totals)
    else panic("the totals add up to the right size")
  var index = Index.of(forged)
  expect locate(edit index, "hinge", 2) fails BadIndex.damaged
}
