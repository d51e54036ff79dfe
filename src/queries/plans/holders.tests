import random
import ../../testing/helpers { index_of, shape_at }
import ../../testing/plain
import ../difference { Comparer }

// Names the holder of each part that's in one assembly and not in the other.
fn holders_of(edit holders: Holders, edit index: Index, path: Str, other: Str) -> List<Text> {
  (ours, theirs) = (shape_at(edit index, path), shape_at(edit index, other))
  var comparer = Comparer(index, Int.max_value())
  found = comparer.difference(edit index, ours, theirs) else panic("there's no limit")
  holders.find(edit index, ours, found.missing).map(held => route.text(held.holder))
}

test "each part's holder is the one in the unfolded model" (seed: u64) {
  var rng = random.new(seed)
  tower = plain.random_model(edit rng)
  var index = index_of(tower.listing(edit rng)), holders = Holders()
  assemblies = tower.entries().filter(entry => entry.node.material is none)
  for _ in 0..6 {
    ours = assemblies[rng.below(assemblies.size)]
    theirs = assemblies[rng.below(assemblies.size)]
    expect holders_of(edit holders, edit index, ours.path, theirs.path)
      == ours.node.lines_not_in(theirs.node).map(line => line.holder)
  }
}

test "a part that several hold goes by the first in the order of numbering" {
  (box_at, holder) = each((-1, "box:1"), (1, ""))
  var holders = Holders()
  var index = index_of("""
    flat at 0 0 0 \{
      screw steel 1 at 0 0 0
      box at {box_at} 0 0 \{
        screw steel 1 at {-box_at} 0 0
      }
    }
    flat at 9 0 0 \{
    }
    """)
  expect holders_of(edit holders, edit index, "flat:1", "flat:2") == [holder]
}

test "a part may be farther from the origin than an Int can say" {
  far = "{each(Int.min_value(), Int.max_value())} ".repeat(3)
  inner = "box at {far}\{\nbag at {far}\{\nbead glass 1 at {far}\n}\n}"
  var holders = Holders(), index = index_of("flat at 0 0 0 \{\n{inner}\n}\nflat at 9 0 0 \{\n}")
  expect holders_of(edit holders, edit index, "flat:1", "flat:2") == ["box:1/bag:1"]
}
