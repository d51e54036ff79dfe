import random
import ../testing/helpers { index_of }
import ../testing/plain

fn path_of(text: Str) -> List<Step> { parse(text) else panic("the test's path is well formed") }

test "every path leads to the unfolded model's position and counts" (seed: u64) {
  var rng = random.new(seed)
  tower = plain.random_model(edit rng)
  var index = index_of(tower.listing(edit rng))
  for entry in tower.entries() {
    item = resolve(edit index, path_of(entry.path)).item
    expect item.position == Position { x: entry.node.x, y: entry.node.y, z: entry.node.z }
    expect index.count([item.shape], :material) == entry.node.materials()
    expect index.count([item.shape], :kind) == entry.node.kinds()
  }
}

test "a path's text reads back" (ordinals: List<Quantity>) {
  path = [Step { kind: "étage", ordinal: 1 }] + ordinals.map(ordinal => Step { kind: "a", ordinal })
  expect parse(text(path)) == path
}

test "a path that's badly written is refused" {
  expect parse(each("", "floor", "floor:", ":1", "floor:0", "floor:-1", "a:1/", "/a:1", "a:1:1"))
    is none
}

test "a path that leads nowhere says where it stopped" {
  var index = index_of("door at 0 0 0 \{\nhinge steel 2 at 0 0 0\n}")
  expect resolve(edit index, path_of("door:2/hinge:1")) fails NoSuchItem { path: [_] }
  expect resolve(edit index, path_of("door:1/hinge:3")) fails NoSuchItem { path: [_, _] }
  expect resolve(edit index, path_of(each("hinge:1", "door:1/hinge:1/hinge:1"))) fails NoSuchItem {
    ..,
  }
}

test "a position can be beyond 64 bits" {
  far = "at 9223372036854775807 -9223372036854775808 0"
  var index = index_of("a {far} \{\nb c 1 {far}\n}")
  item = resolve(edit index, path_of("a:1/b:1")).item
  expect "{item.position}" == "18446744073709551614 -18446744073709551616 0"
}
