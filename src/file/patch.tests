import ../model/model { Offset }

type Small = Int where 0 <= it < 4

fn row(items: [(Small, Small)]) -> List<Placement> {
  items.sorted()
    .map(((x, shape)) => Placement { offset: Offset { x, y: 0, z: 0 }, shape, copies: 1 })
}

test "a patch turns one list into the other" (
  from: List<(Small, Small)>,
  to: List<(Small, Small)>,
) {
  patch = Patch.between(row(from), row(to), Int.max_value()) else panic("there's no limit")
  expect patch.applied_to(row(from)) == row(to)
  expect Patch.between(row(from), row(to), patch.size()) == patch

  var out = Writer()
  patch.put(edit out)
  bytes = out.finish()
  var input = Reader(bytes)
  expect Patch.read(edit input) == patch
  if patch.size() > 0 {
    expect Patch.between(row(from), row(to), patch.size() - 1) is none
  }
}

test "one more or one fewer is one change, even at a shared offset" {
  all = row([(0, 0), (1, 0), (1, 1), (1, 2), (2, 0)])
  slot = each(0..5)
  fewer = all[..slot] + all[slot + 1..]
  expect Patch.between(all, fewer, 1) == Patch { removed: [slot] }
  expect Patch.between(fewer, all, 1) == Patch { added: [all[slot]], added_slots: [slot] }
}

test "a patch that doesn't fit is refused" {
  two = row([(0, 0), (1, 0)])
  patch = each(
    Patch { removed: [2] },
    Patch { removed: [1, 0] },
    Patch { removed: [0, 0] },
    Patch { added: two[..1], added_slots: [3] },
    Patch { added: two, added_slots: [1, 1] },
    Patch { added: two, added_slots: [1] },
  )
  expect patch.applied_to(two) is none
}
