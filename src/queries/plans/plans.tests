import random
import ../../testing/helpers { Limit, index_of, scope_of }
import ./designs { Designs }

type Credit = Int where 0 <= it <= 300

// Each flat is an earlier one with a few lines changed, so many are just within the limit of each
// other, or just past it. They have more lines than the sieve keeps.
fn drifting_flats(edit rng: random.Rng) -> Text {
  var flats: List<List<Text>> = [List.filled_by(30, x => "tile clay 1 at {x} 0 0")]
  for _ in 0..25 {
    var lines = copy flats[rng.below(flats.size)]
    for _ in 0..1 + rng.below(4) {
      (x, count) = (rng.below(30), 1 + rng.below(2))
      lines[rng.below(30)] = match rng.below(4) {
        0 => ""
        1 => "tile cork {count} at {x} 0 0"
        2 => "box at 0 1 0 \{\ntile clay {count} at {x} -1 0\n}"
        else => "tile clay {count} at {x} {rng.below(2)} 0"
      }
    }

    flats.push(lines)
  }

  flats.map(lines => "flat at 0 0 0 \{\n{lines.join("\n")}\n}").join("\n")
}

test "the method changes no plan and no variant" (seed: u64, limit: Limit, credit: Credit) {
  var rng = random.new(seed)
  var index = index_of(drifting_flats(edit rng))
  turns = Designs.find(edit index, scope_of(""), "flat").in_turn
  tried_in_turn = sort(edit index, turns, limit, :try_all(Int.max_value()))
  expect sort(edit index, turns, limit, :sift) == tried_in_turn
  expect sort(edit index, turns, limit, :try_all(credit)) == tried_in_turn
}
