// The tests' reference: an unfolded model, with a node for every single piece. It's slow and
// obvious, and calls none of the program's code.
import random

pub data Node { kind: Text, material: Text?, x: Int, y: Int, z: Int, children: List<Node> = [] }

// Returns the same text for two nodes exactly if they have the same contents, wherever they are.
pub fn Node.fingerprint(self) -> Text {
  inside = @children.map(child => "{child.fingerprint()}@{child.x},{child.y},{child.z}")
  "{@kind} {@material else ""}({inside.sorted().join(";")})"
}

// Returns this node and all those below it.
pub fn Node.everything(self) -> List<Node> {
  [self] + @children.flat_map(child => child.everything())
}

// Writes what's in the node as a model, in a random order. Equal parts share a line only at times.
pub fn Node.listing(self, edit rng: random.Rng) -> Text {
  var left = copy @children, text = ""
  rng.shuffle(edit left)
  while left.pop() is some(node) {
    place = "at {node.x} {node.y} {node.z}"
    if node.material is some(material) {
      var quantity = 1
      while left.find(node) is some(twin) and rng.below(3) > 0 {
        left.remove(twin)
        quantity += 1
      }

      text.add("{node.kind} {material} {quantity} {place}\n")
    } else {
      text.add("{node.kind} {place} \{\n{node.listing(edit rng)}}\n")
    }
  }

  text
}

// A door can be a part or an assembly, and can be inside another.
const part_kinds: List<Text> = ["door", "hinge", "tile"]
const assembly_kinds: List<Text> = ["apartment", "apartment", "door"]
const materials: List<Text> = ["oak", "steel"]

fn pick<T: Copy>(edit rng: random.Rng, choices: [T]) -> T { choices[rng.below(choices.size)] }

// There are few positions, so that things often coincide.
fn moved(edit rng: random.Rng, node: Node) -> Node {
  Node { ..node, x: rng.below(3) - 1, y: rng.below(2), z: rng.below(2) }
}

fn random_part(edit rng: random.Rng) -> Node {
  kind = pick(edit rng, part_kinds)
  moved(edit rng, Node { kind, material: pick(edit rng, materials), x: 0, y: 0, z: 0 })
}

// Adds, removes, doubles or moves one thing, at any depth.
fn alter(edit rng: random.Rng, edit node: Node) {
  if node.children.is_empty() { return node.children.push(random_part(edit rng)) }
  at = rng.below(node.children.size)
  match rng.below(7) {
    0 => node.children.remove(at)
    1 => node.children.push(copy node.children[at])
    2 => node.children[at] = moved(edit rng, node.children[at])
    3..=5 if node.children[at].material is none => alter(edit rng, edit node.children[at])
    else => node.children.push(random_part(edit rng))
  }
}

// Most of an assembly's children are copies of two designs, and some of those are altered.
fn random_assembly(edit rng: random.Rng, levels: Int) -> Node {
  var node = Node { kind: pick(edit rng, assembly_kinds), material: none, x: 0, y: 0, z: 0 }
  for _ in 0..rng.below(4) {
    part = random_part(edit rng)
    node.children.grow_by(1 + rng.below(2), part)
  }

  if levels == 0 { return node }
  designs = [random_assembly(edit rng, levels - 1), random_assembly(edit rng, rng.below(levels))]
  for _ in 0..1 + rng.below(4) {
    design = pick(edit rng, designs)
    var child = moved(edit rng, design)
    for _ in 0..max(rng.below(6) - 3, 0) { alter(edit rng, edit child) }
    node.children.push(child)
  }

  node
}

// Returns the top level of a model, as a node with no kind.
pub fn random_model(edit rng: random.Rng) -> Node {
  levels = 1 + rng.below(3)
  Node { ..random_assembly(edit rng, levels), kind: "" }
}

// Counts how often each name comes up, and sorts them by name.
fn tally(names: [Text]) -> List<(Text, i128)> {
  Set.of(names).keys().sorted().map(name => (name, i128(names.count(other => other == name))))
}

pub fn Node.materials(self) -> List<(Text, i128)> {
  tally(@everything().filter_map(node => node.material))
}

pub fn Node.kinds(self) -> List<(Text, i128)> {
  tally(@everything().map(node => node.kind).filter(kind => kind != ""))
}

// With no paths, everything is asked about.
fn Entry.is_asked_about(self, paths: [Text]) -> Bool {
  paths.is_empty() or paths.any(path => "{@path}/".starts_with("{path}/"))
}

// What `count` should print.
pub fn Node.counts(self, paths: [Text], by_kind: Bool) -> Text {
  nodes = @entries().filter(entry => entry.is_asked_about(paths)).map(entry => entry.node)
  names = if by_kind {
    nodes.map(node => node.kind)
  } else {
    nodes.filter_map(node => node.material)
  }

  tally(names).map(((name, count)) => "{name} {count}\n").join("")
}

fn Node.height(self) -> Int { @children.map(child => child.height() + 1).max() else 0 }

// Returns -1, 0 or 1. Things go from the bottom up, then by y and by x.
fn compare_places(a: Node, b: Node) -> Int {
  first = (a.z, a.y, a.x)
  second = (b.z, b.y, b.x)
  if first < second { -1 } else if second < first { 1 } else { compare_contents(a, b) }
}

// Where all else ties, they go by height, kind and material, and then by each run of equal
// children.
fn compare_contents(a: Node, b: Node) -> Int {
  first = (a.height(), a.kind, a.material else "")
  second = (b.height(), b.kind, b.material else "")
  if first != second {
    return if first < second { -1 } else { 1 }
  }

  a_runs = a.children.chunks_by(child => child)
  b_runs = b.children.chunks_by(child => child)
  for at in 0..min(a_runs.size, b_runs.size) {
    order = compare_places(a_runs[at][0], b_runs[at][0])
    if order != 0 { return order }
    if a_runs[at].size != b_runs[at].size { return (a_runs[at].size - b_runs[at].size).sign() }
  }

  (a_runs.size - b_runs.size).sign()
}

fn Node.by_contents(self) -> Node {
  var children = @children.map(child => child.by_contents())
  children.sort_with((a, b) => compare_places(a, b) < 0)
  Node { ..self, children }
}

// The z, y and x of each part at any depth below the node, from its parent's origin.
fn Node.part_positions(self) -> List<(Int, Int, Int)> {
  @children
    .flat_map(child => {
      if child.material is none { child.part_positions() } else { [(child.z, child.y, child.x)] }
    })
    .map(((z, y, x)) => (@z + z, @y + y, @x + x))
}

// At one position, whatever holds no part goes first, and the rest go by their lowest parts. A sort
// leaves ties in their order.
fn Node.by_lowest_parts(self) -> Node {
  children = @children.map(child => child.by_lowest_parts()).sorted_by(child => {
    lowest = child.part_positions().min()
    ((child.z, child.y, child.x), lowest is not none, lowest else (0, 0, 0))
  })

  Node { ..self, children }
}

fn Node.in_order(self) -> Node { @by_contents().by_lowest_parts() }

// Here the node's position is from the top of the model, and `parent` is its parent's path.
pub data Entry { path: Text, parent: Text, node: Node }

// Lists everything below the node in the order of numbering, with an assembly before its contents.
pub fn Node.entries(self) -> List<Entry> { entries_below(@in_order(), "") }

fn entries_below(parent: Node, parent_path: Str) -> List<Entry> {
  var entries = List<Entry>()
  for at, child in parent.children {
    ordinal = parent.children[..at + 1].count(other => other.kind == child.kind)
    path = "{parent_path}/{child.kind}:{ordinal}".trim_prefix("/")
    node = Node { ..child, x: parent.x + child.x, y: parent.y + child.y, z: parent.z + child.z }
    entries.push(Entry { path, parent: parent_path, node })
    entries.append(entries_below(node, path))
  }

  entries
}

// Describes each piece in an assembly, with its position from the assembly's origin.
fn Node.pieces(self) -> List<Text> {
  Node { ..self, x: 0, y: 0, z: 0 }.entries().filter_map(entry => {
    node = entry.node
    "{node.kind} {try node.material} at {node.x} {node.y} {node.z}"
  })
}

// Describes, in sorted order, each piece that's left once those of `other` are crossed off.
pub fn Node.pieces_not_in(self, other: Node) -> List<Text> {
  var left = @pieces()
  for piece in other.pieces() {
    if left.find(piece) is some(at) { left.remove(at) }
  }

  left.sorted()
}

pub data Outlier {
  path: Text,
  usual_path: Text,
  usual_count: Int,
  sibling_count: Int,
  missing: List<Text>,
  extra: List<Text>,
}

pub fn Node.outliers(self, kind: Str, limit: Int) -> List<Outlier> {
  assemblies = @entries().filter(entry => entry.node.kind == kind and entry.node.material is none)
  prints = Map.of(assemblies, entry => (entry.path, entry.node.fingerprint()))
  var outliers = List<Outlier>()
  for entry in assemblies {
    siblings = assemblies.filter(other => other.parent == entry.parent)
    var usual = siblings[0], best = (0, 0)
    for sibling in siblings {
      here = siblings.count(other => prints[other.path] == prints[sibling.path])
      anywhere = assemblies.count(other => prints[other.path] == prints[sibling.path])
      if (here, anywhere) > best {
        usual = sibling
        best = (here, anywhere)
      }
    }

    if prints[entry.path] == prints[usual.path] { continue }
    missing = usual.node.pieces_not_in(entry.node)
    extra = entry.node.pieces_not_in(usual.node)
    if missing.size <= limit and extra.size <= limit {
      outliers.push(Outlier {
        path: entry.path,
        usual_path: usual.path,
        usual_count: best.0,
        sibling_count: siblings.size,
        missing,
        extra,
      })
    }
  }

  outliers
}

// Lists each design's copies at or under the paths, with the designs in the order of their turns.
pub fn Node.designs(self, paths: [Text], kind: Str) -> List<List<Entry>> {
  var designs = Map<Text, List<Entry>>()
  for entry in @entries() {
    if entry.is_asked_about(paths) and entry.node.kind == kind and entry.node.material is none {
      designs.get_or_insert(entry.node.fingerprint(), []).push(entry)
    }
  }

  designs.values().sorted_by(copies => -copies.size)  // A sort leaves ties in their order.
}

// No path, one or several, as often as each other. They lead to assemblies or to parts, and often
// overlap.
pub fn Node.random_paths(self, edit rng: random.Rng) -> List<Text> {
  entries = @entries()
  count = match rng.below(3) {
    0 => 0
    1 => 1
    else => 2 + rng.below(5)
  }

  List.filled_by(count, _ => {
    steps = pick(edit rng, entries).path.split('/').list()
    steps[..1 + rng.below(steps.size)].join("/")
  })
}

// Some pieces that are alike, and the path of the assembly that holds the first such piece.
pub data Line { piece: Node, count: Int, holder: Text }

// Lists the pieces that this assembly has more of than the other, by position and then by label.
pub fn Node.lines_not_in(self, other: Node) -> List<Line> {
  ours = Node { ..self, x: 0, y: 0, z: 0 }.entries()
  theirs = Node { ..other, x: 0, y: 0, z: 0 }.entries()
  var lines = List<Line>()
  for Entry { node, parent, .. } in ours {
    if node.material is none or lines.any(line => line.piece == node) { continue }
    count = ours.count(entry => entry.node == node) - theirs.count(entry => entry.node == node)
    if count > 0 { lines.push(Line { piece: node, count, holder: parent }) }
  }

  lines.sort_with((a, b) => compare_places(a.piece, b.piece) < 0)
  lines
}

pub fn Line.text(self) -> Text {
  Node { kind, material, x, y, z, .. } = @piece
  ending = if @holder == "" { "" } else { " in {@holder}" }
  "{kind} {material else ""} {@count} at {x} {y} {z}{ending}"
}

// What `plans` should print. It's empty if there's nothing to sort.
pub fn Node.plans(self, paths: [Text], kind: Str, limit: Int) -> Text {
  designs = @designs(paths, kind)
  if designs.is_empty() { return "" }
  var plans = List<Node>(), reports = List<Text>()
  for copies in designs {
    node = copies[0].node
    count = copies.size.with_noun("copy", "copies")
    sizes = plans.map(plan => max(plan.pieces_not_in(node).size, node.pieces_not_in(plan).size))
    if sizes.min() is some(size) and size <= limit and sizes.find(size) is some(at) {
      amount = if size == 0 { "only in its grouping" } else { "by {size.with_noun("part")}" }
      reports[at].add("  variant: {count}, differs {amount}\n")
      for entry in copies { reports[at].add("    {entry.path}\n") }
      for line in plans[at].lines_not_in(node) { reports[at].add("    - {line.text()}\n") }
      for line in node.lines_not_in(plans[at]) { reports[at].add("    + {line.text()}\n") }
    } else {
      plans.push(node)
      reports.push("plan {plans.size}: {count}, first {copies[0].path}\n")
    }
  }

  total = designs.sum(copies => copies.size).with_noun("assembly", "assemblies")
  variants = (designs.size - plans.size).with_noun("variant")
  "{reports.join("")}{total}: {plans.size.with_noun("plan")}, {variants}\n"
}
