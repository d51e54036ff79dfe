import codec
import random
import system { FakeDisk }
import ../model/model
import ../testing/helpers { file_of, house, index_of, unpacked_of }
import ../testing/old_writer
import ../testing/plain

with Fs, Disk, FileInfo, FileControl = FakeDisk.new()

// The smallest buffer makes even a small file be read in pieces.
fn opened(take file: List<u8>) -> Index {
  Fs.files["index"] = file
  open("index", 20)
}

// Checks that two indexes hold the same, from these shapes down, whatever their ids.
fn expect_same(edit left: Index, edit right: Index) {
  var pairs = Set.of([(left.root(), right.root())]), done = 0
  while done < pairs.size {
    (a, b) = copy pairs.key_at(done)
    done += 1
    expect left.names.label(left.label_id(a)) == right.names.label(right.label_id(b))
    for grouping in index.Grouping.all {
      expect left.count([a], grouping) == right.count([b], grouping)
    }

    for selection in [:parts, left.names.select("door"), left.names.select("tile")] {
      expect left.weight(a, selection) == right.weight(b, selection)
    }

    (ours, theirs) = (left.placements(a), right.placements(b))
    expect ours.map(child => (child.offset, child.copies))
      == theirs.map(child => (child.offset, child.copies))
    for slot, child in ours { pairs.add((child.shape, theirs[slot].shape)) }
  }

  expect left.summary() == right.summary()
}

test "a file holds what the plain fold does, and so does an old file" (seed: u64) {
  var rng = random.new(seed)
  text = plain.random_model(edit rng).listing(edit rng)
  var whole = Index.of(unpacked_of(text))
  for file in [file_of(text), old_writer.encode(unpacked_of(text))] {
    var in_memory = decode(file), on_disk = opened(file)
    expect_same(edit in_memory, edit whole)
    expect_same(edit on_disk, edit whole)
  }
}

test "a file of many windows is read in pieces" {
  var text = ""
  for n in 0..1500 {
    text.add("door at {n} 0 0 \{\ntile clay{n % 7} {n + 1} at {n * n} 0 0\n}\n")
  }

  var on_disk = opened(file_of(text)), whole = Index.of(unpacked_of(text))
  expect_same(edit on_disk, edit whole)
}

// A door with many parts, of which the first few can be changed.
fn door(x: Int, first_lines: Str) -> Text {
  lines = List.filled_by(60, n => "tile clay{n % 7} 1 at {n * n * n} {n % 5} {n % 3}\n")
  "door at {x} 0 0 \{\n{first_lines}\n{lines.join("")}}\n"
}

test "an assembly that's a few parts off another takes a few bytes" {
  first = door(0, "hinge steel 2 at 0 0 0")
  both = first + door(1, each("", "hinge steel 3 at 0 0 0", "tile oak 1 at 5 5 1"))
  expect file_of(both).size <= file_of(first).size + 30
  var packed = index_of(both), whole = Index.of(unpacked_of(both))
  expect_same(edit packed, edit whole)
}

test "a small variation on a huge base can be placed many times" {
  text = door(0, "tile clay 4611686018427387904 at 0 0 0") + door(1, "").repeat(9)
  var packed = index_of(text), whole = Index.of(unpacked_of(text))
  expect_same(edit packed, edit whole)
}

test "any offsets read back" (offsets: List<model.Offset>) {
  text = offsets.map(at => "tile clay 1 at {at.x} {at.y} {at.z}").join("\n")
  var packed = index_of(text), whole = Index.of(unpacked_of(text))
  expect_same(edit packed, edit whole)
}

test "a file that's cut short, or has any bit flipped, is refused" {
  file = file_of(house.utf8_lossy())
  for size in 0..file.size {
    expect decode(file[..size]) fails BadIndex(_)
    expect opened(file[..size]) fails BadIndex(_)
  }

  for bit in 0..8 * file.size {
    var flipped = copy file
    flipped[bit / 8] ^= u8(1) << (bit % 8)
    expect decode(flipped) fails BadIndex(_)
    expect opened(flipped) fails BadIndex(_)
  }
}

test "another file, or another version, is told from a damaged one" {
  expect opened(house) fails BadIndex.not_an_index
  expect opened(concat([magic, [3], house])) fails BadIndex.other_version
  expect opened(concat([magic, [2], "short"])) fails BadIndex.damaged
}

// If this changes, the format needs a new version, and these bytes still have to open.
test "the sample's file is as it was when version 2 was made" {
  saved: List<Text> = [
    "50415254534958020e9468f4025cce81018f4104e1a0110a9468b400953b18f0184410020a32ac3cd5088e0aa732",
    "c4c0070338382880cf83581e8e1e7e50002eaca8403580e3c2a90c31f0c1000e0e0ae0f3209687a3871f1496bc4c",
    "10368619388c0c8212eaf071c063104101f0e749901f3dc9891e1338a81d44100002fa204d022699420d43580c58",
    "28820e85b20703e0ed82084240010817253f5972829809000961706172746d656e7404646f6f7205666c6f6f7205",
    "68696e6765046c65616605736372657704736c61620474696c650507636572616d696308636f6e6372657465066d",
    "6172626c65036f616b05737465656c5508840c951da21800ca2a13918d7c3101a000000000000000d6e86b22",
  ]
  expect codec.hex(file_of(house.utf8_lossy())) == saved.join("")
}
