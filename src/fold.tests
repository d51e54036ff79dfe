import random
import ./helpers { file_of, index_of }
import ./index { Index }
import ./plain { Node }

fn unfold(edit index: Index, id: ShapeId, offset: Offset) -> Node {
  label = index.names.label(index.label_id(id))
  children = index.placements(id).flat_map(placement => {
    List.filled(placement.copies, unfold(edit index, placement.shape, placement.offset))
  })

  Node {
    kind: label.kind,
    material: label.material,
    x: offset.x,
    y: offset.y,
    z: offset.z,
    children,
  }
}

test "folding loses nothing, and stores each distinct thing once" (seed: u64) {
  var rng = random.new(seed)
  tower = plain.random_model(edit rng)
  var index = index_of(tower.listing(edit rng))
  root = unfold(edit index, index.root(), Offset { x: 0, y: 0, z: 0 })
  expect root.fingerprint() == tower.fingerprint()
  assemblies = tower.everything().filter(node => node.material is none)
  expect index.summary().distinct_assemblies + 1
    == Set.of(assemblies.map(node => node.fingerprint())).size
}

test "the order of the listing changes nothing, not even an id" (seed: u64) {
  var rng = random.new(seed)
  tower = plain.random_model(edit rng)
  first = file_of(tower.listing(edit rng))
  expect file_of(tower.listing(edit rng)) == first
}

// Folds a door with two hinges and a leaf, and another with these lines.
fn is_shared(lines: [Str]) -> Bool {
  first = "door at 0 0 0 \{\nhinge steel 2 at 1 2 3\nleaf oak 1 at 0 0 0\n}"
  var index = index_of("{first}\ndoor at 900 0 0 \{\n{lines.join("\n")}\n}")
  doors = index.placements(index.root())
  doors[0].shape == doors[1].shape
}

test "order, spacing and how a quantity is split don't stop sharing" {
  expect is_shared(["leaf oak 1 at 0 0 0", "hinge   steel 2 at 1 2 3"])
  expect is_shared(["hinge steel 1 at 1 2 3", "leaf oak 1 at 0 0 0", "hinge steel 1 at 1 2 3"])
}

test "any difference in a part stops sharing" {
  hinge = each(
    "",
    "latch steel 2 at 1 2 3",
    "hinge brass 2 at 1 2 3",
    "hinge steel 3 at 1 2 3",
    "hinge steel 2 at 2 2 3",
    "hinge steel 2 at 1 3 3",
    "hinge steel 2 at 1 2 4",
    "hinge steel 2 at 3 2 1",
  )
  expect not is_shared([hinge, "leaf oak 1 at 0 0 0"])
}

test "a mistake is reported with its line" {
  expect file_of("\n}") fails BadModel { line_number: 2, mistake: :nothing_to_close }
  expect file_of("\na at 0 0 0 \{\nb at 0 0 0 \{\n}") fails BadModel {
    line_number: 2,
    mistake: :never_closed,
  }

  expect file_of("a/b c 1 at 0 0 0") fails BadModel { line_number: 1, mistake: :bad_name }
  expect file_of("a b 9223372036854775806 at 0 0 0\na b 1 at 0 0 0") fails BadModel {
    line_number: 2,
    mistake: :too_many_items,
  }
}
