import random
import ../testing/helpers { Limit, index_of, pieces }
import ../testing/plain { Node, Outlier }

fn outliers_of(text: Str, kind: Str, limit: Int) -> List<Outlier> {
  var index = index_of(text)
  var outliers = List<Outlier>()
  find(edit index, kind, limit).each((path, finding) => outliers.push(Outlier {
    path: route.text(path),
    usual_path: route.text(path[..path.size - 1] + [finding.usual]),
    usual_count: finding.usual_count,
    sibling_count: finding.sibling_count,
    missing: pieces(index, finding.difference.missing),
    extra: pieces(index, finding.difference.extra),
  }))

  outliers
}

test "the outliers are those of the unfolded model" (seed: u64, of_doors: Bool, limit: Limit) {
  var rng = random.new(seed)
  tower = plain.random_model(edit rng)
  kind = if of_doors { "door" } else { "apartment" }
  expect outliers_of(tower.listing(edit rng), kind, limit) == tower.outliers(kind, limit)
}

// Lists the outliers in a tower, given how many tiles each flat on each floor has.
fn odd_flats(floors: [List<Int>], limit: Int) -> List<Text> {
  var text = ""
  for z, flats in floors {
    text.add("floor at 0 0 {z} \{\n")
    for x, tiles in flats {
      text.add("flat at {x} 0 0 \{\ntile clay {tiles} at 0 0 0\n}\n")
    }

    text.add("}\n")
  }

  outliers_of(text, "flat", limit).map(outlier => outlier.path)
}

test "a flat is reported up to the limit, on each floor that repeats it" {
  expect odd_flats([[7, 10, 10, 14], [7, 10, 10, 14]], 3) == ["floor:1/flat:1", "floor:2/flat:1"]
  expect odd_flats([[7, 10, 10, 14]], 4) == ["floor:1/flat:1", "floor:1/flat:4"]
}

test "flats that are alike, or alone on their floor, aren't reported" {
  expect odd_flats([[10, 10], [9], []], 5) == []
}

test "a tie goes to what's more common in the tower, and then to the first" {
  expect odd_flats([[9, 10], [10, 10]], 5) == ["floor:1/flat:1"]
  expect odd_flats([[9, 10]], 5) == ["floor:1/flat:2"]
}

fn holding(kind: Str, x: Int, children: [Node]) -> Node {
  Node { kind, material: none, x, y: 0, z: 0, children }
}

fn flat(x: Int, tiles: Int) -> Node {
  holding("flat", x, List.filled(tiles, Node { kind: "tile", material: "clay", x: 0, y: 0, z: 0 }))
}

// Lists the outliers' paths, which have to be those of the unfolded model.
fn odd_paths(floors: [Node]) -> List<Text> {
  var rng = random.new(1)
  tower = holding("", 0, floors)
  found = outliers_of(tower.listing(edit rng), "flat", 1)
  expect found == tower.outliers("flat", 1)
  found.map(outlier => outlier.path)
}

test "copies at one position are each reported under their own ordinal" {
  floor = holding("floor", 0, [flat(0, 1), flat(0, 1), flat(1, 2), flat(2, 2), flat(3, 2)])
  expect odd_paths([floor, floor])
    == ["floor:1/flat:1", "floor:1/flat:2", "floor:2/flat:1", "floor:2/flat:2"]
}

test "a tie counts every copy of a flat, and of the floor that it's on" {
  tied = holding("floor", 0, [flat(0, 1), flat(1, 2)])
  two_small = holding("floor", 1, [flat(0, 1), flat(1, 1)])
  three_large = each(
    List.filled_by(3, n => holding("floor", 2 + n, [flat(0, 2)])),
    List.filled(3, holding("floor", 2, [flat(0, 2)])),
    [holding("floor", 2, List.filled(3, flat(0, 2)))].list(),
  )
  expect odd_paths([tied, two_small] + three_large) == ["floor:1/flat:1"]
}

type Few = Int where 0 <= it < 3
type Plan = List<(Few, Few)> where it.size <= 5
type Floors = List<(Few, Few)> where it.size <= 6

// With so few choices, flats and floors often tie, repeat and coincide.
test "a crowded tower's outliers are those of the unfolded model" (
  plans: [Plan; 3],
  floors: Floors,
) {
  _ = odd_paths(
    floors.map(
      ((x, plan)) => holding("floor", x, plans[plan].map(((at, tiles)) => flat(at, tiles)))
    )
  )
}
