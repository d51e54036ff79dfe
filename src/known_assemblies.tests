import ./model

type Token = u32 where it < 4

test "tokens are a reordering exactly if they sort the same" (
  left: List<Token>,
  right: List<Token>,
) {
  var balances = List.filled(4, u32(0))
  known = left.first_items(5).map(token => u32(token))
  tokens = right.first_items(5).map(token => u32(token))
  expect is_reordering(known, tokens, edit balances) == (known.sorted() == tokens.sorted())
  expect is_reordering(known, known.reversed(), edit balances)
  expect balances == [0, 0, 0, 0]
}

test "an equal hash isn't enough" {
  door = Placement { offset: model.Offset { x: 0, y: 0, z: 0 }, shape: 1, copies: 1 }
  var known = KnownAssemblies(4), same = [door], other = [Placement { ..door, shape: 3 }]
  known.learn(0, 1, [1, 2, 2], same, 5)
  expect known.find(0, 1, [2, 1, 2], edit same) == 5
  expect known.find(0, 2, [2, 1, 2], edit same) is none
  expect known.find(0, 1, [2, 1, 1], edit same) is none
  expect known.find(0, 1, [2, 1, 2], edit other) is none
}
