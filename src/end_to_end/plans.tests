// The `plans` command.
import random
import server/scenarios { read_file_bytes, run_command, write_file }
import ../queries/plans/designs { Designs }
import ../queries/plans/plans
import ../testing/helpers { Limit }
import ../testing/old_writer
import ../testing/plain { Node }
import ./scenes { assembly, on_a_machine, prints, refuses, tower_floor, with_house }

test "plans" with scenarios {
  with_house(() => {
    expect run_command("plans house.idx") == prints("""
      plan 1: 5 copies, first floor:1/apartment:1
        variant: 1 copy, differs by 2 parts
          floor:2/apartment:2
          - tile ceramic 1 at 300 2000 0
          - hinge steel 1 at 1000 0 1800 in door:1
          + tile marble 1 at 300 2000 0
      6 assemblies: 1 plan, 1 variant
      """)
    expect run_command("plans house.idx floor:2/apartment:2")
      == prints("plan 1: 1 copy, first floor:2/apartment:2\n1 assembly: 1 plan, 0 variants")
  })
}

test "plans that have no answer, or can't be asked for" with scenarios {
  with_house(() => {
    expect run_command("plans house.idx floor:3") == refuses(1, "the model has no floor:3")
    expect run_command("plans house.idx floor:3 --kind flat")
      == refuses(1, "the model has no floor:3")
    expect run_command("plans house.idx --kind flat")
      == refuses(1, "the model has no assembly of the kind flat")
    expect run_command("plans house.idx floor:1/slab:1 --kind slab")
      == refuses(1, "the model has no assembly of the kind slab at or under floor:1/slab:1")
    expect run_command("plans house.idx floor")
      == refuses(2, "a path has to look like floor:12/apartment:3")
    expect run_command("plans house.idx --within -1").exit_code == 2
    expect run_command("plans house.idx --kind a/b").exit_code == 2
    expect run_command("plans house.txt") == refuses(2, "this isn't a parts index")

    saved = read_file_bytes("house.idx") else panic("the house was folded")
    write_file("cut.idx", saved[..saved.size - 1])
    expect run_command("plans cut.idx")
      == refuses(2, "this index is damaged, so fold the model again")
  })
}

fn planks_and_room(tile: Str) -> List<Text> {
  ["plank oak 9 at 0 0 0", assembly("room", "0 4000 0", ["tile {tile} 1 at 300 300 0"])]
}

test "an apartment's twins may be above and below it" with scenarios {
  on_a_machine(() => {
    floors = [
      tower_floor(0, [200], 6, planks_and_room("ceramic")),
      tower_floor(3000, [200, 1800], 6, planks_and_room("ceramic")),
      tower_floor(6000, [200, 1800], 6, planks_and_room("marble")),
      tower_floor(9000, [200], 6, planks_and_room("ceramic")),
      tower_floor(12000, [200, 1800], 6, planks_and_room("ceramic")),
    ]
    expect run_command("fold - tower.idx", input: floors.join("\n"))
      == prints("93 parts in 25 assemblies (11 distinct), saved in 348 bytes")
    expect run_command("plans tower.idx") == prints("""
      plan 1: 4 copies, first floor:1/apartment:2
        variant: 1 copy, differs by 1 part
          floor:3/apartment:2
          - tile ceramic 1 at 300 4300 0 in room:1
          + tile marble 1 at 300 4300 0 in room:1
      plan 2: 3 copies, first floor:2/apartment:1
        variant: 2 copies, differs by 1 part
          floor:1/apartment:1
          floor:4/apartment:1
          - hinge steel 1 at 1000 0 1800 in door:1
      10 assemblies: 2 plans, 2 variants
      """)
    expect run_command("plans tower.idx --within 0") == prints("""
      plan 1: 4 copies, first floor:1/apartment:2
      plan 2: 3 copies, first floor:2/apartment:1
      plan 3: 2 copies, first floor:1/apartment:1
      plan 4: 1 copy, first floor:3/apartment:2
      10 assemblies: 4 plans, 0 variants
      """)
    expect run_command("plans tower.idx --kind door") == prints("""
      plan 1: 3 copies, first floor:2/apartment:1/door:1
        variant: 2 copies, differs by 1 part
          floor:1/apartment:1/door:1
          floor:4/apartment:1/door:1
          - hinge steel 1 at 0 0 1800
      5 assemblies: 1 plan, 1 variant
      """)
    expect run_command("plans tower.idx floor:3") == prints("""
      plan 1: 1 copy, first floor:3/apartment:1
      plan 2: 1 copy, first floor:3/apartment:2
      2 assemblies: 2 plans, 0 variants
      """)
    expect run_command("plans tower.idx floor:3/apartment:2 --kind door")
      == refuses(1, "the model has no assembly of the kind door at or under floor:3/apartment:2")
  })
}

test "a variant goes to the nearest earlier plan, or to the earliest that ties" with scenarios {
  on_a_machine(() => {
    var row = List<Text>()
    for at, screws in [14, 16, 10, 10, 16, 10, 13, 21, 22] {
      row.push(assembly("apartment", "{1000 * at} 0 0", ["screw steel {screws} at 0 0 0"]))
    }

    ten = assembly("box", "-100 0 0", ["screw steel 10 at 100 0 0"])
    six = assembly("box", "-100 0 0", ["screw steel 6 at 100 0 0"])
    row.push(assembly("apartment", "9000 0 0", [ten]))
    row.push(assembly("apartment", "10000 0 0", ["screw steel 6 at 0 0 0", six]))
    expect run_command("fold - row.idx", input: row.join("\n"))
      == prints("154 parts in 13 assemblies (10 distinct), saved in 216 bytes")
    expect run_command("plans row.idx") == prints("""
      plan 1: 3 copies, first apartment:3
        variant: 1 copy, differs by 3 parts
          apartment:7
          + screw steel 3 at 0 0 0
        variant: 1 copy, differs only in its grouping
          apartment:10
        variant: 1 copy, differs by 2 parts
          apartment:11
          + screw steel 2 at 0 0 0 in box:1
      plan 2: 2 copies, first apartment:2
        variant: 1 copy, differs by 2 parts
          apartment:1
          - screw steel 2 at 0 0 0
        variant: 1 copy, differs by 5 parts
          apartment:8
          + screw steel 5 at 0 0 0
      plan 3: 1 copy, first apartment:9
      11 assemblies: 3 plans, 5 variants
      """)
  })
}

test "a count in the plans has commas only before a noun" with scenarios {
  on_a_machine(() => {
    usual = assembly("apartment", "0 0 0", [])
    odd = assembly("apartment", "1 0 0", ["screw steel 1500 at 2000 0 0"])
    expect run_command("fold - many.idx", input: "{usual}\n".repeat(1000) + odd).exit_code == 0
    expect run_command("plans many.idx --within 1500") == prints("""
      plan 1: 1,000 copies, first apartment:1
        variant: 1 copy, differs by 1,500 parts
          apartment:1001
          + screw steel 1500 at 2000 0 0
      1,001 assemblies: 1 plan, 1 variant
      """)
  })
}

fn tile_row(y: Int, xs: [Int]) -> List<Text> { xs.map(x => "tile clay 1 at {200 * x} {y} 0") }

test "apartments with the same parts in different places" with scenarios {
  on_a_machine(() => {
    row = [
      assembly("apartment", "0 0 0", tile_row(0, [0, 1, 2, 3, 4, 5, 6])),
      assembly("apartment", "8000 0 0", tile_row(900, [0, 1, 2, 3, 4, 5]) + tile_row(0, [6])),
      assembly("apartment", "16000 0 0", tile_row(0, [0, 1]) + tile_row(900, [2, 3, 4, 5, 6])),
    ]
    expect run_command("fold - tiles.idx", input: row.join("\n"))
      == prints("21 parts in 3 assemblies (3 distinct), saved in 120 bytes")
    expect run_command("plans tiles.idx") == prints("""
      plan 1: 1 copy, first apartment:1
      plan 2: 1 copy, first apartment:2
        variant: 1 copy, differs by 3 parts
          apartment:3
          - tile clay 1 at 1200 0 0
          - tile clay 1 at 0 900 0
          - tile clay 1 at 200 900 0
          + tile clay 1 at 0 0 0
          + tile clay 1 at 200 0 0
          + tile clay 1 at 1200 900 0
      3 assemblies: 2 plans, 1 variant
      """)
  })
}

// The report has to be the unfolded model's, from an index of either format, and with the paths in
// any order.
fn check_plans(tower: Node, edit rng: random.Rng, paths: [Text], kind: Str, limit: Size) {
  text = tower.listing(edit rng)
  expected = tower.plans(paths, kind, limit)
  on_a_machine(() => {
    write_file("new.idx", helpers.file_of(text))
    write_file("old.idx", old_writer.encode(helpers.unpacked_of(text)))
    for file in ["new.idx", "old.idx"] {
      var given = copy paths
      rng.shuffle(edit given)
      found = run_command("plans --kind {kind} --within {limit} {file} {given.join(" ")}".trim())
      expect found.stdout == expected and found.exit_code == Int(expected.is_empty())
    }
  })

  // These models are too small to need the sieve, so it has to be made to take over.
  var index = helpers.index_of(text)
  turns = Designs.find(edit index, helpers.scope_of(paths.join(" ")), kind).in_turn
  usual = plans.sort(edit index, turns, limit)
  expect plans.sort(edit index, turns, limit, :sift) == usual
}

test "the plans are the unfolded model's" (seed: u64, of_doors: Bool, limit: Limit) with scenarios {
  var rng = random.new(seed)
  tower = plain.random_model(edit rng)
  paths = tower.random_paths(edit rng)
  check_plans(tower, edit rng, paths, if of_doors { "door" } else { "apartment" }, limit)
}

type Few = Int where 0 <= it < 4
data Flat { x: Few, tiles: Few, planks: Few, is_boxed: Bool }
type Flats = List<Flat> where it.size <= 12

fn Flat.node(self) -> Node {
  tile = Node { kind: "tile", material: "clay", x: 0, y: 0, z: 0 }
  plank = Node { ..tile, kind: "plank", material: "oak" }
  parts = List.filled(@tiles, tile) + List.filled(@planks, plank)
  box = Node { ..tile, kind: "box", material: none, children: parts }
  Node { ..box, kind: "flat", x: @x, children: if @is_boxed { [box] } else { parts } }
}

// With so few choices, designs often tie for their turn, and plans for the nearest.
test "a crowded row's plans are the unfolded model's" (flats: Flats, limit: Few) with scenarios {
  var rng = random.new(1)
  row = Node {
    kind: "",
    material: none,
    x: 0,
    y: 0,
    z: 0,
    children: flats.map(flat => flat.node()),
  }

  check_plans(row, edit rng, [], "flat", limit)
}
