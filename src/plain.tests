// The tests' reference: an unfolded model, with a node for every single piece. It's slow and
// obvious, and calls none of the program's code.
import random

pub data Node { kind: Text, material: Text?, x: Int, y: Int, z: Int, children: List<Node> = [] }

// Returns the same text for two nodes exactly if they have the same contents, wherever they are.
pub fn Node.fingerprint(self) -> Text {
  inside = @children.map(child => "{child.fingerprint()}@{child.x},{child.y},{child.z}")
  "{@kind} {@material else ""}({inside.sorted().join(";")})"
}

// Returns this node and all those below it.
pub fn Node.everything(self) -> List<Node> {
  [self] + @children.flat_map(child => child.everything())
}

// Writes what's in the node as a model, in a random order. Equal parts share a line only at times.
pub fn Node.listing(self, edit rng: random.Rng) -> Text {
  var left = copy @children, text = ""
  rng.shuffle(edit left)
  while left.pop() is some(node) {
    place = "at {node.x} {node.y} {node.z}"
    if node.material is some(material) {
      var quantity = 1
      while left.find(node) is some(twin) and rng.below(3) > 0 {
        left.remove(twin)
        quantity += 1
      }

      text.add("{node.kind} {material} {quantity} {place}\n")
    } else {
      text.add("{node.kind} {place} \{\n{node.listing(edit rng)}}\n")
    }
  }

  text
}

// A door can be a part or an assembly, and can be inside another.
const part_kinds: List<Text> = ["door", "hinge", "tile"]
const assembly_kinds: List<Text> = ["apartment", "apartment", "door"]
const materials: List<Text> = ["oak", "steel"]

fn pick<T: Copy>(edit rng: random.Rng, choices: [T]) -> T { choices[rng.below(choices.size)] }

// There are few positions, so that things often coincide.
fn moved(edit rng: random.Rng, node: Node) -> Node {
  Node { ..node, x: rng.below(3) - 1, y: rng.below(2), z: rng.below(2) }
}

fn random_part(edit rng: random.Rng) -> Node {
  kind = pick(edit rng, part_kinds)
  moved(edit rng, Node { kind, material: pick(edit rng, materials), x: 0, y: 0, z: 0 })
}

// Adds, removes, doubles or moves one thing, at any depth.
fn alter(edit rng: random.Rng, edit node: Node) {
  if node.children.is_empty() { return node.children.push(random_part(edit rng)) }
  at = rng.below(node.children.size)
  match rng.below(7) {
    0 => node.children.remove(at)
    1 => node.children.push(copy node.children[at])
    2 => node.children[at] = moved(edit rng, node.children[at])
    3..=5 if node.children[at].material is none => alter(edit rng, edit node.children[at])
    else => node.children.push(random_part(edit rng))
  }
}

// Most of an assembly's children are copies of two designs, and some of those are altered.
fn random_assembly(edit rng: random.Rng, levels: Int) -> Node {
  var node = Node { kind: pick(edit rng, assembly_kinds), material: none, x: 0, y: 0, z: 0 }
  for _ in 0..rng.below(4) {
    part = random_part(edit rng)
    node.children.grow_by(1 + rng.below(2), part)
  }

  if levels == 0 { return node }
  designs = [random_assembly(edit rng, levels - 1), random_assembly(edit rng, rng.below(levels))]
  for _ in 0..1 + rng.below(4) {
    design = pick(edit rng, designs)
    var child = moved(edit rng, design)
    for _ in 0..max(rng.below(6) - 3, 0) { alter(edit rng, edit child) }
    node.children.push(child)
  }

  node
}

// Returns the top level of a model, as a node with no kind.
pub fn random_model(edit rng: random.Rng) -> Node {
  levels = 1 + rng.below(3)
  Node { ..random_assembly(edit rng, levels), kind: "" }
}

// Counts how often each name comes up, and sorts them by name.
fn tally(names: [Text]) -> List<(Text, Int)> {
  Set.of(names).keys().sorted().map(name => (name, names.count(other => other == name)))
}

pub fn Node.materials(self) -> List<(Text, Int)> {
  tally(@everything().filter_map(node => node.material))
}

pub fn Node.kinds(self) -> List<(Text, Int)> {
  tally(@everything().map(node => node.kind).filter(kind => kind != ""))
}
