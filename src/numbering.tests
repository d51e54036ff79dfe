import random
import ./helpers { index_of }
import ./plain
import ./shapes { Folded }
import ./tally { Total }

table Wanted | kind: Str? {
  parts      | none
  doors      | "door"
  apartments | "apartment"
  hinges     | "hinge"
}

test "every number and path is that of the unfolded model" (seed: u64, wanted: Wanted) {
  var rng = random.new(seed)
  tower = plain.random_model(edit rng)
  index = index_of(tower.listing(edit rng))
  numbering = Numbering.of(index, wanted.kind)
  var number = 0
  for entry in tower.entries() {
    path = route.parse(entry.path) else panic("the reference's paths are well formed")
    is_counted = if wanted.kind is some(kind) {
      entry.node.kind == kind
    } else {
      entry.node.material is not none
    }

    if is_counted {
      number += 1
      expect numbering.path_of(number) == path
      expect numbering.number_of(path) == number
    } else {
      expect numbering.number_of(path) fails NotNumbered {}
    }
  }

  expect numbering.count() == number
  for outside in [Int.min_value(), 0, number + 1] {
    expect numbering.path_of(outside) fails OutOfRange { .. }
  }
}

test "the last of the most parts that a model can have" {
  index = index_of("tile clay 9223372036854775805 at 0 0 0\ntile slate 1 at 0 0 1")
  numbering = Numbering.of(index, none)
  last = [Step { kind: "tile", ordinal: 9223372036854775806 }]
  expect numbering.path_of(9223372036854775806) == last
  expect numbering.number_of(last) == 9223372036854775806
}

test "totals that promise a part that isn't there are reported as damage" {
  real = index_of("hinge steel 1 at 0 0 0\ntile clay 1 at 0 0 0")
  var totals = copy real.totals
  totals[real.root()] = [Total { label: 0, count: 1 }, Total { label: 1, count: 2 }]
  forged = Index.restore(Folded { labels: real.labels, shapes: real.shapes }, totals)
    else panic("the totals add up to the right size")
  expect Numbering.of(forged, "hinge").path_of(2) fails BadIndex.damaged
}
