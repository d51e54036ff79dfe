import random
import ../file/index { Index }
import ../model/shapes { ShapeId }
import ../testing/helpers { file_of, fold_plainly, index_of }
import ../testing/plain { Node }

fn unfold(edit index: Index, id: ShapeId, offset: Offset) -> Node {
  label = index.names.label(index.label_id(id))
  children = index.placements(id).flat_map(placement => {
    List.filled(placement.copies, unfold(edit index, placement.shape, placement.offset))
  })

  Node {
    kind: label.kind,
    material: label.material,
    x: offset.x,
    y: offset.y,
    z: offset.z,
    children,
  }
}

test "folding loses nothing, and stores each distinct thing once" (seed: u64) {
  var rng = random.new(seed)
  tower = plain.random_model(edit rng)
  var index = index_of(tower.listing(edit rng))
  root = unfold(edit index, index.root(), Offset { x: 0, y: 0, z: 0 })
  expect root.fingerprint() == tower.fingerprint()
  assemblies = tower.everything().filter(node => node.material is none)
  expect index.summary().distinct_assemblies + 1
    == Set.of(assemblies.map(node => node.fingerprint())).size
}

test "the order of the listing changes nothing, not even an id" (seed: u64) {
  var rng = random.new(seed)
  tower = plain.random_model(edit rng)
  first = file_of(tower.listing(edit rng))
  expect file_of(tower.listing(edit rng)) == first
}

// Folds a door with two hinges and a leaf, and another with these lines.
fn is_shared(lines: [Str]) -> Bool {
  first = "door at 0 0 0 \{\nhinge steel 2 at 1 2 3\nleaf oak 1 at 0 0 0\n}"
  var index = index_of("{first}\ndoor at 900 0 0 \{\n{lines.join("\n")}\n}")
  doors = index.placements(index.root())
  doors[0].shape == doors[1].shape
}

test "order, spacing and how a quantity is split don't stop sharing" {
  expect is_shared(["leaf oak 1 at 0 0 0", "hinge   steel 2 at 1 2 3"])
  expect is_shared(["hinge steel 1 at 1 2 3", "leaf oak 1 at 0 0 0", "hinge steel 1 at 1 2 3"])
}

test "any difference in a part stops sharing" {
  hinge = each(
    "",
    "latch steel 2 at 1 2 3",
    "hinge brass 2 at 1 2 3",
    "hinge steel 3 at 1 2 3",
    "hinge steel 2 at 2 2 3",
    "hinge steel 2 at 1 3 3",
    "hinge steel 2 at 1 2 4",
    "hinge steel 2 at 3 2 1",
  )
  expect not is_shared([hinge, "leaf oak 1 at 0 0 0"])
}

test "a mistake is reported with its line" {
  expect file_of("\n}") fails BadModel { line_number: 2, mistake: :nothing_to_close }
  expect file_of("\na at 0 0 0 \{\nb at 0 0 0 \{\n}") fails BadModel {
    line_number: 2,
    mistake: :never_closed,
  }

  expect file_of("a/b c 1 at 0 0 0") fails BadModel { line_number: 1, mistake: :bad_name }
  expect file_of("a b 9223372036854775806 at 0 0 0\na b 1 at 0 0 0") fails BadModel {
    line_number: 2,
    mistake: :too_many_items,
  }
}

const commented_lines: List<Text> = [
  "# a note",
  "tile oak 1 at 0 0 0 # a note",
  "door at 0 0 0 \{ # a note",
  "hinge steel 2 at 0 0 0 #",
  "} # a note",
  "tile elm 1 at 0 0 0",
]

test "however its lines end, a model is either read whole or refused" {
  var text = ""
  for line in commented_lines { text.add(line + each("\n", "\r\n", "\r")) }
  whole = file_of(commented_lines.join("\n"))
  padding = each("", "#" + " ".repeat(lookahead))  // With this, the lines are read in batches.
  var rng = random.new(1)
  match fold_in_pieces(edit rng, text + padding, Limits {}) {
    :index(file) => expect file == whole
    :refused(_) => expect text.replace("\r\n", "\n").has('\r')
  }
}

// Lines that the cache can't take, or that could be mistaken for those that it has.
const odd_lines: List<Text> = [
  "",
  "\r",
  "# a comment with \{ and }",
  "tile oak 1 at 0 0 0 # }",
  "tile oak 1 at 0 0 0\r",
  "tile oak 1 at 0 0 01",
  "a b 1 at 0 0 0",
  "\ttile  oak +1 at -0 0 0 ",
  "tile oak 65535 at 0 0 0",
  "tile oak 65536 at 0 0 0",
  "tile oak 1 at 2147483647 -2147483648 0",
  "tile oak 1 at 0 0 2147483648",
  "tile {" ".repeat(60)} oak 1 at 0 0 0 {" ".repeat(30)}",
  "tile {" ".repeat(60)} elm 1 at 0 0 0 {" ".repeat(30)}",
  "tile oak 1 at 0 0 0 #{"-".repeat(4200)}",
]

const wrong_lines: List<Text> = [
  "}",
  "door at 0 0 0 \{",
  "door at 0 0 0",
  "tile oak 1 at 0 0 0\r\r",
  "tile oak 1 at 0 0",
  "tile o/k 1 at 0 0 0",
  "tile oak 0 at 0 0 0",
  "\u{0}\u{0}",
  "tile oak 9223372036854775507 at 0 0 0",
]

// A few rooms again and again, each shuffled or not, and at times with a line changed.
fn repetitive_model(edit rng: random.Rng, mistakes: Int) -> Text {
  var odd = List.filled_by(3, _ => odd_lines[rng.below(odd_lines.size)])
  plans = List.filled_by(
    2,
    _ => List.filled_by(1 + rng.below(if rng.below(4) == 0 { 250 } else { 30 }), n => {
      if rng.below(40) == 0 { return odd[rng.below(3)] }
      if rng.below(40) == 0 { return "door at {n} 0 0 \{\nhinge steel 2 at 0 0 {n % 2}\n}" }
      "tile {["oak", "elm"][rng.below(2)]} 1 at {300 * rng.below(9)} {n / 3} 0"
    }),
  )

  var lines = List<Text>()
  for floor in 0..3 {
    lines.push("floor at 0 0 {floor} \{")
    for x in 0..4 {
      var room = copy plans[rng.below(2)]
      if rng.below(2) == 0 { rng.shuffle(edit room) }
      if rng.below(5) == 0 { room[rng.below(room.size)] = room[rng.below(room.size)] }
      lines.push("room at {x} 0 0 \{")
      lines.append(room)
      lines.push("}")
      lines.push(odd[rng.below(3)])
    }

    lines.push("}")
  }

  for _ in 0..mistakes {
    lines.insert(rng.below(lines.size), wrong_lines[rng.below(wrong_lines.size)])
  }

  // The comment keeps the last lines from being read the plain way.
  lines.join("\n") + "\n#" + " ".repeat(lookahead)
}

type Outcome = index(List<u8>) | refused(BadModel)

fn fold_in_pieces(edit rng: random.Rng, text: [u8], limits: Limits) -> Outcome {
  var folder = Folder(limits), at = 0, end = 0
  {
    while end < text.size {
      end = min(end + 1 + rng.below(4 * lookahead), text.size)
      at += folder.add_text(text[at..end])
    }

    folder.add_last_text(text[at..])
    Outcome.index(folder.finish().file)
  } catch mistake {
    :refused(mistake)
  }
}

type Mistakes = Int where 0 <= it <= 3

test "the cache changes no index and no mistake" (seed: u64, mistakes: Mistakes, is_small: Bool) {
  var rng = random.new(seed)
  text = repetitive_model(edit rng, max(mistakes - 1, 0))
  limits = if is_small {
    Limits { tokens: rng.below(200), bytes: rng.below(9000) }
  } else {
    Limits {}
  }

  found = fold_in_pieces(edit rng, text, limits)
  match found {
    :index(file) => expect file == file_of(text)
    :refused(mistake) =>
      expect fold_plainly(text) fails BadModel(plain_mistake) and plain_mistake == mistake
  }
}

test "too many parts are reported at their line, even among known lines" {
  tiles = "tile oak 100 at 0 0 0\n".repeat(200)
  text = "{tiles}tile oak {Int.max_value() - 60_050} at 0 0 0\n{tiles.repeat(4)}"
  var rng = random.new(1)
  expect fold_in_pieces(edit rng, text, Limits {})
    == :refused(BadModel { line_number: 602, mistake: :too_many_items })
}

test "a run of lines is known once it has been repeated, and only when it's the same again" {
  tiles = List.filled_by(300, n => "tile oak 2 at {n} 0 0\n").join("")
  changed =
    each(tiles.replace("at 100 ", "at 101 "), tiles.replace("at 299 ", "at 298 "), tiles + tiles)
  rooms =
    [tiles, tiles, tiles, tiles, tiles, changed, tiles].map(room => "room at 0 0 0 \{\n{room}}\n")
  text = rooms.join("") + "#" + " ".repeat(lookahead)
  var folder = Folder()
  folder.add_last_text(text)
  expect folder.memory.cache.runs.runs.size >= 2 and folder.line_number == text.lines().size
  expect folder.finish().file == file_of(text)
}

test "the parts in a known run count toward the limit, to the last one" {
  room = "room at 0 0 0 \{\n{List.filled_by(10, n => "tile oak 2 at {n} 0 0\n").join("")}}\n"
  spare = each(-1, 0)

  // The root, nine rooms of 21 items each, and the slabs come to the largest Int.
  slabs = "slab oak {Int.max_value() - 1 - 9 * 21 - spare} at 0 0 0\n"
  text = slabs + room.repeat(9) + "#" + " ".repeat(lookahead)
  var folder = Folder()
  if spare < 0 {
    expect folder.add_last_text(text) fails BadModel { line_number: 108, mistake: :too_many_items }
  } else {
    folder.add_last_text(text)
    expect folder.item_count == Int.max_value()
  }

  expect not folder.memory.cache.runs.runs.is_empty()
}

// Each is at the origin, so that only its contents can decide its place.
const tied_things: List<Text> = [
  "door oak 1 at 0 0 0",
  "door at 0 0 0 \{\n}",
  "door at 0 0 0 \{\nhinge steel 1 at 0 0 0\n}",
  "door at 0 0 0 \{\nhinge steel 2 at 0 0 0\n}",
  "door at 0 0 0 \{\nhinge brass 1 at 0 0 0\n}",
  "door at 0 0 0 \{\nlock at 0 0 0 \{\npin steel 1 at 0 0 0\n}\n}",
  "door at 0 0 0 \{\nlock at 0 0 0 \{\npin steel 1 at 1 0 0\n}\n}",
  "box at 0 0 0 \{\nlock at 0 0 0 \{\npin steel 1 at 1 0 0\n}\n}",
]

test "any three things at one position give one index, in every order" {
  for a in 0..tied_things.size {
    for b in 0..a {
      for c in 0..b {
        files = [[a, b, c], [a, c, b], [b, a, c], [b, c, a], [c, a, b], [c, b, a]].map(
          order => file_of(order.map(at => tied_things[at]).join("\n"))
        )
        expect files.all(file => file == files[0])
      }
    }
  }
}
