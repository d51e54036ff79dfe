// Writes the first version of the index file, as older builds did.
import crc
import cursor
import leb128
import ../file/unpacked { Unpacked }
import ../model/model { Offset }
import ../model/shapes { Placement, Total, root_label }

pub fn encode(index: Unpacked) -> List<u8> {
  var out = concat(["PARTSIX", [1]])
  named = index.labels.filter(label => label != root_label)
  leb128.put(edit out, u64(named.size))
  for label in named {
    cursor.put_length_prefixed(edit out, label.kind)
    cursor.put_length_prefixed(edit out, label.material else "")
  }

  leb128.put(edit out, u64(index.shapes.size))
  for id, shape in index.shapes {
    leb128.put(edit out, u64(shape.label))
    put_placements(edit out, shape.placements)
    put_totals(edit out, index.totals[id])
  }

  out.put_le32(crc.crc32c(0, out))
  out
}

// The differences wrap, so that there's one between any two coordinates.
fn put_placements(edit out: List<u8>, placements: [Placement]) {
  leb128.put(edit out, u64(placements.size))
  var previous = Offset { x: 0, y: 0, z: 0 }
  for placement in placements {
    leb128.put_zigzag(edit out, placement.offset.z -% previous.z)
    leb128.put_zigzag(edit out, placement.offset.y -% previous.y)
    leb128.put_zigzag(edit out, placement.offset.x -% previous.x)
    leb128.put(edit out, u64(placement.shape))
    leb128.put(edit out, u64(placement.copies))
    previous = placement.offset
  }
}

fn put_totals(edit out: List<u8>, totals: [Total]) {
  leb128.put(edit out, u64(totals.size))
  var previous = 0
  for total in totals {
    leb128.put_zigzag(edit out, total.label - previous)
    leb128.put(edit out, u64(total.count))
    previous = total.label
  }
}
