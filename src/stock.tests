import ./helpers { index_of, shape_at }

fn are_far(ours: Str, theirs: Str, limit: Count) -> Bool {
  var index = index_of("flat at 0 0 0 \{\n{ours}\n}\nflat at 1 0 0 \{\n{theirs}\n}")
  shapes = (shape_at(edit index, "flat:1"), shape_at(edit index, "flat:2"))
  first = Stock.of(edit index, shapes.0)
  first.is_far_from(Stock.of(edit index, shapes.1), limit)
}

test "the parts that one side lacks add up, and those that it has instead don't" {
  more = "tile clay 3 at 0 0 0\nplank oak 2 at 0 0 0"
  fewer = "tile clay 1 at 0 0 0\ntile cork 3 at 0 0 0"
  (ours, theirs) = each((more, fewer), (fewer, more))
  expect are_far(ours, theirs, 3) and not are_far(ours, theirs, 4)
}

test "assemblies and positions aren't stock" {
  expect not are_far("tile clay 1 at 0 0 0", "box at 5 0 0 \{\ntile clay 1 at 0 0 0\n}", 0)
}
