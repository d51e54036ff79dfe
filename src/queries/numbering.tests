import random
import ../file/unpacked { Unpacked }
import ../model/shapes { Folded, Total }
import ../testing/helpers { index_of, unpacked_of }
import ../testing/plain { Node }

table Wanted | kind: Str? {
  parts      | none
  doors      | "door"
  apartments | "apartment"
  hinges     | "hinge"
}

test "every number and path is that of the unfolded model" (seed: u64, wanted: Wanted) {
  var rng = random.new(seed)
  tower = plain.random_model(edit rng)
  var index = index_of(tower.listing(edit rng))
  var number = 0
  for entry in tower.entries() {
    path = route.parse(entry.path) else panic("the reference's paths are well formed")
    is_counted = if wanted.kind is some(kind) {
      entry.node.kind == kind
    } else {
      entry.node.material is not none
    }

    if is_counted {
      number += 1
      position = Position { x: entry.node.x, y: entry.node.y, z: entry.node.z }
      expect locate(edit index, wanted.kind, number) == Located { path, position }
      expect number_of(edit index, wanted.kind, path) == number
    } else {
      expect number_of(edit index, wanted.kind, path) fails NotNumbered {}
    }
  }

  for outside in [Int.min_value(), 0, number + 1] {
    expect locate(edit index, wanted.kind, outside) fails OutOfRange { count } and count == number
  }
}

type Depth = Int where 0 <= it <= 3
type Shift = Int where -9000 <= it <= 9000

// Its slab is so many assemblies deep, each of which has its origin anywhere.
data Storey { is_slab_oak: Bool, depth: Depth, shift: Shift, has_lamp: Bool }
type Storeys = List<Storey> where it.size <= 13

fn Storey.node(self, z: Int) -> Node {
  material = if @is_slab_oak { "oak" } else { "concrete" }
  var inner = Node { kind: "slab", material, x: @shift, y: -@shift, z: z - @depth * @shift }
  for _ in 0..@depth {
    inner = Node { kind: "zone", material: none, x: 0, y: 0, z: @shift, children: [inner] }
  }

  var floor = Node { kind: "floor", material: none, x: 0, y: 0, z: 0, children: [inner] }
  if @has_lamp {
    floor.children.push(Node { kind: "lamp", material, x: 0, y: 0, z: z + 5000 })
  }

  floor
}

test "floors at one position count upward, whatever is in them" (storeys: Storeys, seed: u64) {
  var rng = random.new(seed)
  floors = List.filled_by(storeys.size, at => storeys[at].node(3000 * (at - 2)))
  tower = Node { kind: "", material: none, x: 0, y: 0, z: 0, children: floors }
  var index = index_of(tower.listing(edit rng))
  for at in 0..storeys.size {
    slab = locate(edit index, "slab", at + 1)
    expect slab.path[0] == Step { kind: "floor", ordinal: at + 1 }
    expect slab.position.z == 3000 * (at - 2)
  }
}

test "a lowest part may be further away than an Int can say" {
  far = Int.min_value()
  floors = [far + 1, far, 0].map(
    z => "floor at 0 0 0 \{\nshaft at 0 0 {far} \{\npipe iron 1 at 0 0 {z}\n}\n}"
  )
  var index = index_of(floors.join("\n"))
  expect List.filled_by(3, at => locate(edit index, none, at + 1).position.z - far)
    == [far, far + 1, 0]
}

test "the last of the most parts that a model can have" {
  var index = index_of("tile clay 9223372036854775805 at 0 0 0\ntile slate 1 at 0 0 1")
  last = [Step { kind: "tile", ordinal: 9223372036854775806 }]
  var second = index_of("tile slate 1 at 0 0 1\ntile clay 9223372036854775805 at 0 0 0")
  expect there_and_back(edit index, edit second, none, 9223372036854775806) == 9223372036854775806
  expect locate(edit index, none, 9223372036854775806).path == last
  expect number_of(edit index, none, last) == 9223372036854775806
}

test "totals that promise a part that isn't there are reported as damage" {
  real = unpacked_of("hinge steel 1 at 0 0 0\ntile clay 1 at 0 0 0")
  var totals = copy real.totals
  totals[real.shapes.size - 1] = [Total { label: 0, count: 1 }, Total { label: 1, count: 2 }]
  forged = Unpacked.restore(Folded { labels: real.labels, shapes: real.shapes }, totals)
    else panic("the totals add up to the right size")
  var index = Index.of(forged)
  expect locate(edit index, "hinge", 2) fails BadIndex.damaged
}
