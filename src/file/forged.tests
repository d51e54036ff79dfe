// A checksum only catches accidents. These tests make files whose checksums are right.
import crc
import random
import ../model/model { Label, Offset }
import ../model/shapes { Folded, Placement, Shape, Total, root_label }
import ../queries/numbering
import ../queries/outliers
import ../queries/plans/designs { Designs }
import ../queries/plans/plans
import ../queries/route
import ../testing/helpers { file_of, house, scope_of, unpacked_of }
import ../testing/old_writer
import ../testing/plain
import ./bad_index
import ./index { Index }
import ./index_file
import ./old_file
import ./unpacked { Unpacked }

// Changes what comes before the file's checksum, and then makes the checksum right.
fn forge(file: [u8], change: fn(edit [u8])) -> List<u8> {
  var forged = copy file[..file.size - 4]
  change(edit forged)
  forged.put_le32(crc.crc32c(0, forged))
  forged
}

fn ask_for_plans(edit index: Index) {
  designs = Designs.find(edit index, scope_of(""), "apartment")
  _ = plans.sort(edit index, designs.in_turn, 5, :sift) catch bad_index.BadIndex(_) {}
  sorted = plans.sort(edit index, designs.in_turn, 5)
  variants = sorted.flat_map(plan => plan.variants.map(variant => variant.design))
  copies = designs.locate(variants.map(design => design.shape))
  for plan in sorted { _ = copies.path(index, plan.design.shape, 0) }
  for design in variants { _ = copies.path(index, design.shape, design.copies - 1) }
}

fn ask_everything(take index: Index) {
  var asked = index
  _ = asked.count([asked.root()], :kind)
  outliers.find(edit asked, "apartment", 5).each((_, _) => {})
  ask_for_plans(edit asked) catch bad_index.BadIndex(_) {}
  for number in 1..=min(asked.weight(asked.root(), asked.names.select("door")), 8) {
    path = numbering.locate(edit asked, "door", number).path catch bad_index.BadIndex(_) {
      continue
    }

    _ = route.resolve(edit asked, path)
    expect numbering.number_of(edit asked, "door", path) == number
  }
}

test "no change to one byte of an old file makes a query panic" {
  file = old_writer.encode(unpacked_of(house.utf8_lossy()))
  for at in 0..file.size - 4 {
    for byte in [0, file[at] -% 1, file[at] +% 1, 0x7f] {
      forged = forge(file, bytes => { bytes[at] = byte })
      ask_everything(Index.of(old_file.decode(forged) catch _ { continue }))
    }
  }
}

test "no change to one byte makes a query panic" {
  // The second apartment is stored as a patch on the first.
  tiles = List.filled_by(12, n => "tile clay 1 at {n} 0 0\n").join("")
  flats = "apartment at 0 0 0 \{\n{tiles}}\napartment at 1 0 0 \{\n{tiles}door oak 1 at 0 0 0\n}"
  file = file_of(each(house.utf8_lossy(), flats))
  for at in 0..file.size - 4 {
    for byte in [0, file[at] -% 1, file[at] +% 1, file[at] ^ 0x10, 0x7f] {
      forged = forge(file, bytes => { bytes[at] = byte })
      ask_everything(index_file.decode(forged)) catch bad_index.BadIndex(_) {}
    }
  }
}

fn outcome_of(file: [u8], paths: Str) -> Text {
  {
    var index = index_file.decode(file)
    tops = scope_of(paths).resolve(edit index)
    "{index.count(tops.map(top => top.shape), :kind)}"
  } catch e {
    if e is route.NoSuchItem(_) { "missing" } else { "unusable" }
  }
}

test "the paths' order doesn't decide between damage and a path that isn't there" {
  file = file_of(house.utf8_lossy())
  for at in 0..file.size - 4 {
    forged = forge(file, bytes => { bytes[at] ^= 0x10 })
    expect outcome_of(forged, "floor:3 floor:1/slab:1 floor:2/apartment:2/door:1")
      == outcome_of(forged, "floor:2/apartment:2/door:1 floor:1/slab:1 floor:3")
  }
}

test "no changes to several bytes make a query panic" (seed: u64) {
  var rng = random.new(seed)
  file = file_of(plain.random_model(edit rng).listing(edit rng))
  for _ in 0..20 {
    forged = forge(file, bytes => {
      for _ in 0..=rng.below(3) { bytes[8 + rng.below(bytes.size - 8)] = u8(rng.below(256)) }
    })

    ask_everything(index_file.decode(forged)) catch bad_index.BadIndex(_) {}
  }
}

test "an index whose size doesn't fit in an Int is refused" {
  copies = Int.max_value()
  everything = Placement { offset: Offset { x: 0, y: 0, z: 0 }, shape: 0, copies }
  folded = Folded {
    labels: [root_label, Label { kind: "tile", material: "clay" }],
    shapes: [Shape { label: 1 }, Shape { label: 0, placements: [everything] }],
  }

  tiles = Total { label: 1, count: copies }
  totals = [[Total { ..tiles, count: 1 }].list(), [Total { label: 0, count: 1 }, tiles].list()]
  expect Unpacked.restore(folded, totals.list()) is none
}
