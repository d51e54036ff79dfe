import ../testing/helpers { index_of, scope_of, shape_at }

fn outermost_in(paths: Str) -> Text {
  scope_of(paths).outermost.map(path => route.text(path)).join(" ")
}

test "a path that's repeated, or is under another, adds nothing" {
  expect outermost_in("a:2/b:1/c:1 a:1/b:2 a:2/b:1 a:1/b:2 a:2/b:1/c:2") == "a:1/b:2 a:2/b:1"
  expect outermost_in("a:1 a:01") == "a:1"
}

test "a path isn't under another just because its text starts the same way" {
  expect outermost_in("a:10/b:1 a:1 ab:1") == "a:1 a:10/b:1 ab:1"
}

test "no paths stand for the whole model" { expect Scope.of([]).outermost == [[]] }

type Ordinal = Int where 1 <= it <= 2
type Ordinals = List<Ordinal> where 1 <= it.size <= 3

fn steps_of(ordinals: [Ordinal]) -> List<Step> {
  ordinals.map(ordinal => Step { kind: "box", ordinal })
}

test "each item is under one outermost path, or under none" (given: List<Ordinals>, at: Ordinals) {
  scope = Scope.of(given.map(ordinals => steps_of(ordinals)))
  is_covered = given.is_empty() or given.any(ordinals => at.starts_with(ordinals))
  expect scope.outermost.count(path => steps_of(at).starts_with(path)) == Int(is_covered)
  expect Scope.of(scope.given.reversed()).outermost == scope.outermost
}

const door = "door at 0 0 0 \{\nhinge steel 2 at 0 0 0\n}\ntile clay 1 at 0 0 0"

test "a scope leads to the shapes at its outermost paths" {
  var index = index_of(door)
  expect scope_of("tile:1 door:1/hinge:2 door:1").resolve(edit index).map(top => top.shape)
    == [shape_at(edit index, "door:1"), shape_at(edit index, "tile:1")]
}

test "the first path that leads nowhere is reported, even if it's under another" {
  var index = index_of(door)
  expect scope_of("door:1 door:1/hinge:3/pin:1 door:1/hinge:1 beam:1")
      .resolve(edit index) fails NoSuchItem { path }
    and route.text(path) == "door:1/hinge:3"
}
