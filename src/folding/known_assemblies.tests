import ../model/model

type Few = u16 where it < 4

test "tokens are a reordering exactly if they sort the same" (left: List<Few>, right: List<Few>) {
  var known = KnownAssemblies(), others = List<Placement>()
  learned = left.first_items(4).map(token => Token(token))
  known.learn(0, 1, learned, others, 5)
  known.marks.stamp = u16.max_value() - 2  // The stamps run out on the way.
  for tokens in [learned.reversed()]
      + right.map(token => Token(token)).chunks(max(learned.size, 1)).map(chunk => chunk.list()) {
    expect (known.find(0, 1, tokens, edit others) == 5) == (learned.sorted() == tokens.sorted())
  }
}

test "an equal hash isn't enough" {
  door = Placement { offset: model.Offset { x: 0, y: 0, z: 0 }, shape: 1, copies: 1 }
  var known = KnownAssemblies(), same = [door], other = [Placement { ..door, shape: 3 }]
  known.learn(0, 1, [1, 2, 2], same, 5)
  expect known.find(0, 1, [2, 1, 2], edit same) == 5
  expect known.find(0, 2, [2, 1, 2], edit same) is none
  expect known.find(0, 1, [2, 1, 1], edit same) is none
  expect known.find(0, 1, [2, 1, 2], edit other) is none
}
