import ../../testing/helpers { two_flats }

fn are_far(ours: Str, theirs: Str, limit: Count) -> Bool {
  var (index, first, second) = two_flats(ours, theirs), spreads = Spreads()
  spreads.are_far(edit index, first, second, limit)
}

fn tiles_without(gaps: [Int]) -> Text {
  List.filled_by(200, x => if gaps.has(x) { "" } else { "tile clay 1 at {x} 0 0" }).join("\n")
}

test "gaps in different places add up, on whichever side has more" {
  (more, fewer) = (tiles_without([10, 20]), tiles_without([30, 40, 50]))
  (ours, theirs) = each((more, fewer), (fewer, more))
  expect are_far(ours, theirs, 2) and not are_far(ours, theirs, 3)
}

test "grouping makes no difference" {
  boxed = "tile clay 1 at 5 0 0\nbox at 5 0 0 \{\ntile clay 2 at 0 0 0\n}"
  expect not are_far("tile clay 3 at 5 0 0", boxed, 0)
}
