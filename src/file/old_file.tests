import random
import ../testing/helpers { unpacked_of }
import ../testing/old_writer { encode }
import ../testing/plain

const small =
  "door at 0 0 5 \{\nhinge steel 3 at -1 0 0\n}\ndoor at 2 0 5 \{\nhinge steel 3 at -1 0 0\n}"

const labels = concat([[2], [4], "door", [0], [5], "hinge", [5], "steel"])
const hinge: List<u8> = [2, 0, 1, 4, 1]
const door: List<u8> = [1, 1, 0, 0, 1, 0, 3, 2, 2, 1, 2, 3]
const root: List<u8> = [0, 2, 10, 0, 0, 1, 1, 0, 0, 4, 1, 1, 3, 0, 1, 2, 2, 2, 6]

// Adds the header, and a checksum that's right.
fn sealed(body: [u8]) -> List<u8> {
  var file = concat([magic, [version], body])
  file.put_le32(crc.crc32c(0, file))
  file
}

fn file_of(shapes: [List<u8>]) -> List<u8> {
  sealed(concat([labels, [u8(shapes.size)], shapes.flatten()]))
}

fn door_with(at: Size, byte: u8) -> List<u8> { door[..at] + [byte] + door[at + 1..] }

test "the format, worked by hand" {
  expect encode(unpacked_of(small)) == file_of([hinge, door, root])
  expect decode(file_of([hinge, door, root])) == unpacked_of(small)
}

test "decoding undoes encoding" (seed: u64) {
  var rng = random.new(seed)
  index = unpacked_of(plain.random_model(edit rng).listing(edit rng))
  expect decode(encode(index)) == index
}

test "any offsets read back" (offsets: List<Offset>) {
  index = unpacked_of(offsets.map(at => "tile clay 1 at {at.x} {at.y} {at.z}").join("\n"))
  expect decode(encode(index)) == index
}

test "a file that's cut short, or has any bit flipped, is refused" {
  file = encode(unpacked_of(small))
  for size in 0..file.size { expect decode(file[..size]) fails _ }
  for bit in 0..8 * file.size {
    var flipped = copy file
    flipped[bit / 8] ^= u8(1) << (bit % 8)
    expect decode(flipped) fails _
  }
}

test "another file, or another version, is told from a damaged one" {
  expect decode(small) fails :not_an_index
  expect decode(concat([magic, [3], "and more"])) fails :other_version
}

test "a file that makes no sense is refused, even with the right checksum" {
  file = each(
    file_of([]),
    file_of([hinge, door]),                                      // It has no root.
    file_of([hinge, door, root + [0]]),                          // It has a byte left over.
    file_of([hinge, door_with(5, 1), root]),                     // The door holds itself.
    file_of([hinge, door_with(0, 2), root]),                     // A part holds others.
    file_of([hinge, door_with(0, 3), root]),                     // There's no such label.
    file_of([hinge, door_with(10, 4), root]),                    // Nor is there for this total.
    file_of([hinge, door_with(11, 4), root]),                    // A total is too high.
    sealed(concat([[1], [3], "a/b", [0], [1, 0, 0, 1, 0, 1]])),  // A kind isn't a name.
    sealed([0xff, 0xff, 0xff, 0xff, 0xff, 0x7f]),                // It promises trillions of labels.
  )
  expect decode(file) fails :damaged
}

test "a name that a fold no longer accepts can still be read" {
  spaced = concat([[2], [4], "door", [0], [5], "hinge", [11], "mild\u{a0}steel"])
  file = sealed(concat([spaced, [3], hinge, door, root]))
  expect decode(file).labels[2].material == "mild\u{a0}steel"
}
