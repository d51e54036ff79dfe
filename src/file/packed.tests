// These files have the right checksum, and one record that's written by hand.
import crc
import ../model/model { Label, Offset }
import ../model/shapes { root_label }
import ../queries/numbering
import ../queries/route
import ./bits { Writer }
import ./index_file

const door = 1
const tile = 2
const root = 3

// The root's totals say that it has these many tiles, whatever it places.
fn forged(shape: ShapeId, copies: model.Quantity, tiles: Int, base: ShapeId? = none) -> Index {
  var out = Writer(), places = [Size(0); 3]
  totals = Totals { labels: [if shape == door { door } else { tile }], counts: [tiles] }
  Head { base, parts: tiles.abs() }.put(edit out, root)
  totals.put(edit out)
  placement = Placement { offset: Offset { x: 0, y: 0, z: 0 }, shape, copies }
  _ = record.put_placements(edit out, [placement], totals, edit places)

  var file = concat([index_file.magic, [index_file.version], out.finish()])
  directory_start = file.size
  file.extend([8, u8(directory_start)])
  labels = [
    root_label,
    Label { kind: "door", material: none },
    Label { kind: "tile", material: "clay" },
  ]
  runs: List<Run> = [Run { label: 0, end: root + 1 }]
  file.extend(Catalog { names: Names.of(labels), runs, directory_start }.encode())
  file.put_le64(u64(directory_start + 2))
  file.put_le32(crc.crc32c(0, file))
  index_file.decode(file)
}

test "a record that makes sense is read" {
  var index = forged(tile, 4, 4)
  expect index.count([root], :material) == [("clay", 4)]
  expect route.text(numbering.locate(edit index, none, 4).path) == "tile:4"
}

test "a record that makes no sense is refused when it's read" {
  var index = each(
    forged(root, 1, 1),                // It holds itself.
    forged(door, 1, 1),                // It holds a part with no material.
    forged(tile, Int.max_value(), 1),  // Its size doesn't fit in an Int.
    forged(tile, 1, 1, base: root),    // It's its own base.
    forged(tile, 1, 1, base: tile),    // Its base is a part.
  )
  expect index.placements(root) fails BadIndex.damaged
}

test "totals that are negative, or don't match the placements, are refused" {
  var negative = forged(tile, 4, -4), wrong = forged(tile, 4, each(3, 5))
  expect negative.count([root], :material) fails BadIndex.damaged
  last = wrong.weight(root, :parts)
  expect numbering.locate(edit wrong, none, last) fails BadIndex.damaged
}
