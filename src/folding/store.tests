import ../model/model { Offset }

type Small = Int where 0 <= it < 3

// Twenty tiles and a few other parts, so that many of these are stored as patches.
fn room(others: [(Small, Small)]) -> List<Placement> {
  cells = List.filled_by(20, x => (x, 3))
    + Set.of(others).keys().map(((x, label)) => (Int(x), Int(label)))
  cells.sorted().map(((x, label)) => {
    Placement { offset: Offset { x, y: 0, z: 0 }, shape: part_id(label), copies: 1 }
  })
}

test "an id leads to exactly what was stored, and nothing is stored twice" (
  rooms: List<(Small, List<(Small, Small)>)>,
  hashes_collide: Bool,
) {
  var store = Store(), known = Set<(Int, List<Placement>)>()
  for (label, others) in rooms {
    placements = room(others)
    var sketch = Sketch.of(placements)
    if hashes_collide { sketch.hash = 0 }
    known.add((label, placements))
    number = known.position((label, placements)) else panic("it was just added")
    expect store.intern_sketched(label, placements, sketch) == assembly_id(number)
  }

  expect store.assemblies.size == known.size
  for number, (label, placements) in known.keys() {
    expect store.assemblies[number].label == label
    expect store.placements(assembly_id(number)) == placements
  }
}
