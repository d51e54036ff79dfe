// Reads the first version of the index file, which older builds wrote. Every number but the
// checksum is a LEB128 varint, and every list begins with its length.
//
//   8 bytes     "PARTSIX" and the format's version, 1
//   labels      each has its kind and its material, which is empty for an assembly. The first is
//               the root's, and is left out
//   shapes      each has its label, its placements and its totals
//   4 bytes     the CRC-32C of all that, lowest byte first
//
// A placement has z, y and x as zigzag differences from the placement before, and then its shape
// and its copies. A total has a zigzag difference from the label of the total before, and then its
// count.
import crc
import cursor { Cursor }
import ../model/model { Label, Offset, Quantity }
import ../model/shapes { Folded, Placement, Shape, Total, root_label }
import ./bad_index { BadIndex }
import ./index_file { has_header, header_size, magic }
import ./unpacked { Unpacked }

const version: u8 = 1
const checksum_size = 4

pub fn decode(file: [u8]) -> Unpacked fails BadIndex {
  claim never panics

  if not has_header(file) { fail BadIndex.not_an_index }
  if file.size < header_size + checksum_size { fail BadIndex.damaged }
  if file[magic.size] != version { fail BadIndex.other_version }
  end = file.size - checksum_size
  if crc.crc32c(0, file[..end]) != file.load_le32(end) { fail BadIndex.damaged }

  read_index(file[header_size..end]) catch cursor.Error(_) { fail BadIndex.damaged }
}

// No list is sized from a length in the file, so a false length can't use up memory.
fn read_index(body: [u8]) -> Unpacked {
  var input = cursor.new(body)
  var labels: List<Label> = [root_label], shapes = List<Shape>(), totals = List<List<Total>>()
  for _ in 0..input.varint_size() {
    kind = read_name(edit input) else fail BadIndex.damaged
    labels.push(Label { kind, material: read_name(edit input) })
  }

  for _ in 0..input.varint_size() {
    label = input.varint_size()
    shapes.push(Shape { label, placements: read_placements(edit input) })
    totals.push(read_totals(edit input))
  }

  if not input.is_at_end() { fail BadIndex.damaged }
  Unpacked.restore(Folded { labels, shapes }, totals) else fail BadIndex.damaged
}

// Returns none if it's empty.
fn read_name(edit input: Cursor) -> Text? {
  name = input.length_prefixed().utf8() else fail BadIndex.damaged
  if name.is_empty() { return none }
  if not model.is_name(name) { fail BadIndex.damaged }
  name
}

fn read_quantity(edit input: Cursor) -> Quantity {
  Quantity.of(input.varint()) else fail BadIndex.damaged
}

fn read_placements(edit input: Cursor) -> List<Placement> {
  var placements = List<Placement>(), offset = Offset { x: 0, y: 0, z: 0 }
  for _ in 0..input.varint_size() {
    offset.z = offset.z +% input.zigzag_varint()
    offset.y = offset.y +% input.zigzag_varint()
    offset.x = offset.x +% input.zigzag_varint()
    shape = input.varint_size()
    placements.push(Placement { offset, shape, copies: read_quantity(edit input) })
  }

  placements
}

fn read_totals(edit input: Cursor) -> List<Total> {
  var totals = List<Total>(), label: Size = 0
  for _ in 0..input.varint_size() {
    label = Size.of(i128(label) + input.zigzag_varint()) else fail BadIndex.damaged
    totals.push(Total { label, count: read_quantity(edit input) })
  }

  totals
}
