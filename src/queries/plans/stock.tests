import ../../testing/helpers { two_flats }

fn are_far(ours: Str, theirs: Str, limit: Count) -> Bool {
  var (index, first, second) = two_flats(ours, theirs)
  (our_totals, their_totals) = (index.totals(first), index.totals(second))
  Stock.of(index.names, our_totals).is_far_from(Stock.of(index.names, their_totals), limit)
}

test "the parts that one side lacks add up, and those that it has instead don't" {
  more = "tile clay 3 at 0 0 0\nplank oak 2 at 0 0 0"
  fewer = "tile clay 1 at 0 0 0\ntile cork 3 at 0 0 0"
  (ours, theirs) = each((more, fewer), (fewer, more))
  expect are_far(ours, theirs, 3) and not are_far(ours, theirs, 4)
}

test "assemblies and positions aren't stock" {
  expect not are_far("tile clay 1 at 0 0 0", "box at 5 0 0 \{\ntile clay 1 at 0 0 0\n}", 0)
}
