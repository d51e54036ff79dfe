import random
import ./helpers { index_of, pieces }
import ./plain { Outlier }

fn outliers_of(text: Str, kind: Str, limit: Int) -> List<Outlier> {
  var index = index_of(text)
  var outliers = List<Outlier>()
  find(edit index, kind, limit).each((path, finding) => outliers.push(Outlier {
    path: route.text(path),
    usual_path: route.text(path[..path.size - 1] + [finding.usual]),
    usual_count: finding.usual_count,
    sibling_count: finding.sibling_count,
    missing: pieces(index, finding.difference.missing),
    extra: pieces(index, finding.difference.extra),
  }))

  outliers
}

type Limit = Int where 0 <= it <= 8

test "the outliers are those of the unfolded model" (seed: u64, of_doors: Bool, limit: Limit) {
  var rng = random.new(seed)
  tower = plain.random_model(edit rng)
  kind = if of_doors { "door" } else { "apartment" }
  expect outliers_of(tower.listing(edit rng), kind, limit) == tower.outliers(kind, limit)
}

// Lists the outliers in a tower, given how many tiles each flat on each floor has.
fn odd_flats(floors: [List<Int>], limit: Int) -> List<Text> {
  var text = ""
  for z, flats in floors {
    text.add("floor at 0 0 {z} \{\n")
    for x, tiles in flats {
      text.add("flat at {x} 0 0 \{\ntile clay {tiles} at 0 0 0\n}\n")
    }

    text.add("}\n")
  }

  outliers_of(text, "flat", limit).map(outlier => outlier.path)
}

test "a flat is reported up to the limit, on each floor that repeats it" {
  expect odd_flats([[7, 10, 10, 14], [7, 10, 10, 14]], 3) == ["floor:1/flat:1", "floor:2/flat:1"]
  expect odd_flats([[7, 10, 10, 14]], 4) == ["floor:1/flat:1", "floor:1/flat:4"]
}

test "flats that are alike, or alone on their floor, aren't reported" {
  expect odd_flats([[10, 10], [9], []], 5) == []
}

test "a tie goes to what's more common in the tower, and then to the first" {
  expect odd_flats([[9, 10], [10, 10]], 5) == ["floor:1/flat:1"]
  expect odd_flats([[9, 10]], 5) == ["floor:1/flat:2"]
}
