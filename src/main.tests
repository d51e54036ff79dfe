// These tests run the real main on a simulated machine.
import codec
import random
import server/scenarios { CommandResult, read_file_bytes, run_command, write_file }
import ./designs { Designs }
import ./end_to_end/scenes { assembly, prints, refuses, with_house }
import ./plans
import ./testing/helpers { Limit }
import ./testing/old_writer
import ./testing/plain { Node }

test "an index that an earlier version saved from an empty model still answers" with scenarios {
  with_house(() => {
    saved = "504152545349580202448000080c010000e39d010e0000000000000094b113e9"
    write_file("empty.idx", codec.from_hex(saved) else panic("it's in hex"))
    expect run_command("count empty.idx") == CommandResult {}
    expect run_command("locate empty.idx 1") == refuses(1, "there's no part 1: the model has 0")
    expect run_command("number empty.idx floor:1") == refuses(1, "the model has no floor:1")
    expect run_command("outliers empty.idx")
      == refuses(1, "the model has no assembly of the kind apartment")
  })
}

test "count" with scenarios {
  with_house(() => {
    expect run_command("count house.idx")
      == prints("ceramic 5\nconcrete 2\nmarble 1\noak 6\nsteel 59")
    expect run_command("count house.idx floor:1")
      == prints("ceramic 3\nconcrete 1\noak 3\nsteel 30")
    expect run_command("count house.idx floor:2/apartment:2 --by kind")
      == prints("apartment 1\ndoor 1\nhinge 1\nleaf 1\nscrew 8\ntile 1")
    expect run_command("count house.idx floor:3/door:1") == refuses(1, "the model has no floor:3")
    expect run_command("count house.idx floor")
      == refuses(2, "a path has to look like floor:12/apartment:3")
    expect run_command("count house.txt") == refuses(2, "this isn't a parts index")
  })
}

test "locate and number" with scenarios {
  with_house(() => {
    expect run_command("locate house.idx 5 --kind door")
      == prints("floor:2/apartment:2/door:1 at 9000 0 3000")
    expect run_command("number house.idx floor:2/apartment:2/door:1 --kind door") == prints("5")
    expect run_command("locate house.idx 1") == prints("floor:1/slab:1 at 0 0 -200")
    expect run_command("locate house.idx 73")
      == prints("floor:2/apartment:3/screw:8 at 16500 4000 3900")
    expect run_command("number house.idx floor:2/apartment:3/screw:8") == prints("73")
  })
}

test "a number or a path that has no answer" with scenarios {
  with_house(() => {
    expect run_command("locate house.idx 74") == refuses(1, "there's no part 74: the model has 73")
    expect run_command("locate house.idx 0 --kind door")
      == refuses(1, "there's no door 0: the model has 6")
    expect run_command("number house.idx floor:1/slab:2")
      == refuses(1, "the model has no floor:1/slab:2")
    expect run_command("number house.idx floor:1")
      == refuses(1, "floor:1 is an assembly, so give its kind with --kind")
    expect run_command("number house.idx floor:1 --kind door")
      == refuses(1, "floor:1 isn't of the kind door")
    expect run_command("locate house.idx 1 --kind=").exit_code == 2
  })
}

test "a query's usual form does what its other forms do" with scenarios {
  with_house(() => {
    for (verb, operands, option) in [
      ("count", "house.idx", ""),
      ("count", "house.idx", "--by kind"),
      ("count", "house.idx floor:2", "--by material"),
      ("count", "house.idx floor:2", "--by color"),
      ("count", "house.idx floor:2 floor:1", ""),
      ("count", "house.idx floor:2 floor:1/slab:1 floor:2", "--by kind"),
      ("count", "house.idx floor:2 floor:3 floor", ""),
      ("count", "house.idx", "--kind door"),
      ("count", "missing.idx floor", ""),
      ("locate", "house.idx 007", "--kind hinge"),
      ("locate", "house.idx 7", "--kind a/b"),
      ("locate", "house.idx 99999999999999999999", ""),
      ("locate", "house.idx", "--kind door"),
      ("number", "house.idx floor:1", "--kind floor"),
      ("number", "house.idx floor:1", "--by kind"),
    ] {
      expect run_command("{verb} {operands} {option}".trim())
        == run_command("{verb} {option} -- {operands}".replace("  ", " "))
    }
  })
}

test "outliers" with scenarios {
  with_house(() => {
    expect run_command("outliers house.idx") == prints("""
      floor:2/apartment:2 differs by 2 parts from apartment:1 (2 of 3 siblings)
        - tile ceramic 1 at 300 2000 0
        - hinge steel 1 at 1000 0 1800
        + tile marble 1 at 300 2000 0
      """)
    expect run_command("outliers house.idx --within 1") == CommandResult {}
    expect run_command("outliers house.idx --kind floor").stdout.starts_with("floor:2 differs by 2")
    expect run_command("outliers house.idx --kind flat")
      == refuses(1, "the model has no assembly of the kind flat")
    expect run_command("outliers house.idx --within -1").exit_code == 2
  })
}

test "an outlier may have the same parts as its sibling" with scenarios {
  with_house(() => {
    text = "apartment at 0 0 0 \{\n}\napartment at 9 0 0 \{\nroom at 0 0 0 \{\n}\n}"
    expect run_command("fold - empty.idx", input: text).exit_code == 0
    expect run_command("outliers empty.idx")
      == prints("apartment:2 differs only in its grouping from apartment:1 (1 of 2 siblings)")
  })
}

test "plans" with scenarios {
  with_house(() => {
    expect run_command("plans house.idx") == prints("""
      plan 1: 5 copies, first floor:1/apartment:1
        variant: 1 copy, differs by 2 parts
          floor:2/apartment:2
          - tile ceramic 1 at 300 2000 0
          - hinge steel 1 at 1000 0 1800 in door:1
          + tile marble 1 at 300 2000 0
      6 assemblies: 1 plan, 1 variant
      """)
    expect run_command("plans house.idx floor:2/apartment:2")
      == prints("plan 1: 1 copy, first floor:2/apartment:2\n1 assembly: 1 plan, 0 variants")
  })
}

test "plans that have no answer, or can't be asked for" with scenarios {
  with_house(() => {
    expect run_command("plans house.idx floor:3") == refuses(1, "the model has no floor:3")
    expect run_command("plans house.idx floor:3 --kind flat")
      == refuses(1, "the model has no floor:3")
    expect run_command("plans house.idx --kind flat")
      == refuses(1, "the model has no assembly of the kind flat")
    expect run_command("plans house.idx floor:1/slab:1 --kind slab")
      == refuses(1, "the model has no assembly of the kind slab at or under floor:1/slab:1")
    expect run_command("plans house.idx floor")
      == refuses(2, "a path has to look like floor:12/apartment:3")
    expect run_command("plans house.idx --within -1").exit_code == 2
    expect run_command("plans house.idx --kind a/b").exit_code == 2
    expect run_command("plans house.txt") == refuses(2, "this isn't a parts index")

    saved = read_file_bytes("house.idx") else panic("the house was folded")
    write_file("cut.idx", saved[..saved.size - 1])
    expect run_command("plans cut.idx")
      == refuses(2, "this index is damaged, so fold the model again")
  })
}

fn tower_floor(z: Int, hinges: [Int], tile: Str) -> Text {
  leaf: Text = "leaf oak 1 at 0 0 0"
  door = assembly("door", "1000 0 0", [leaf] + hinges.map(at => "hinge steel 1 at 0 0 {at}"))
  room = assembly("room", "0 4000 0", ["tile {tile} 1 at 300 300 0"])
  assembly("floor", "0 0 {z}", [
    assembly("apartment", "0 0 0", ["tile ceramic 6 at 300 2000 0", door]),
    assembly("apartment", "8000 0 0", ["plank oak 9 at 0 0 0", room]),
  ])
}

test "an apartment's twins may be above and below it" with scenarios {
  with_house(() => {
    floors = [
      tower_floor(0, [200], "ceramic"),
      tower_floor(3000, [200, 1800], "ceramic"),
      tower_floor(6000, [200, 1800], "marble"),
      tower_floor(9000, [200], "ceramic"),
      tower_floor(12000, [200, 1800], "ceramic"),
    ]
    expect run_command("fold - tower.idx", input: floors.join("\n"))
      == prints("93 parts in 25 assemblies (11 distinct), saved in 348 bytes")
    expect run_command("plans tower.idx") == prints("""
      plan 1: 4 copies, first floor:1/apartment:2
        variant: 1 copy, differs by 1 part
          floor:3/apartment:2
          - tile ceramic 1 at 300 4300 0 in room:1
          + tile marble 1 at 300 4300 0 in room:1
      plan 2: 3 copies, first floor:2/apartment:1
        variant: 2 copies, differs by 1 part
          floor:1/apartment:1
          floor:4/apartment:1
          - hinge steel 1 at 1000 0 1800 in door:1
      10 assemblies: 2 plans, 2 variants
      """)
    expect run_command("plans tower.idx --within 0") == prints("""
      plan 1: 4 copies, first floor:1/apartment:2
      plan 2: 3 copies, first floor:2/apartment:1
      plan 3: 2 copies, first floor:1/apartment:1
      plan 4: 1 copy, first floor:3/apartment:2
      10 assemblies: 4 plans, 0 variants
      """)
    expect run_command("plans tower.idx --kind door") == prints("""
      plan 1: 3 copies, first floor:2/apartment:1/door:1
        variant: 2 copies, differs by 1 part
          floor:1/apartment:1/door:1
          floor:4/apartment:1/door:1
          - hinge steel 1 at 0 0 1800
      5 assemblies: 1 plan, 1 variant
      """)
    expect run_command("plans tower.idx floor:3") == prints("""
      plan 1: 1 copy, first floor:3/apartment:1
      plan 2: 1 copy, first floor:3/apartment:2
      2 assemblies: 2 plans, 0 variants
      """)
    expect run_command("plans tower.idx floor:3/apartment:2 --kind door")
      == refuses(1, "the model has no assembly of the kind door at or under floor:3/apartment:2")
  })
}

test "a variant goes to the nearest earlier plan, or to the earliest that ties" with scenarios {
  with_house(() => {
    var row = List<Text>()
    for at, screws in [14, 16, 10, 10, 16, 10, 13, 21, 22] {
      row.push(assembly("apartment", "{1000 * at} 0 0", ["screw steel {screws} at 0 0 0"]))
    }

    ten = assembly("box", "-100 0 0", ["screw steel 10 at 100 0 0"])
    six = assembly("box", "-100 0 0", ["screw steel 6 at 100 0 0"])
    row.push(assembly("apartment", "9000 0 0", [ten]))
    row.push(assembly("apartment", "10000 0 0", ["screw steel 6 at 0 0 0", six]))
    expect run_command("fold - row.idx", input: row.join("\n"))
      == prints("154 parts in 13 assemblies (10 distinct), saved in 216 bytes")
    expect run_command("plans row.idx") == prints("""
      plan 1: 3 copies, first apartment:3
        variant: 1 copy, differs by 3 parts
          apartment:7
          + screw steel 3 at 0 0 0
        variant: 1 copy, differs only in its grouping
          apartment:10
        variant: 1 copy, differs by 2 parts
          apartment:11
          + screw steel 2 at 0 0 0 in box:1
      plan 2: 2 copies, first apartment:2
        variant: 1 copy, differs by 2 parts
          apartment:1
          - screw steel 2 at 0 0 0
        variant: 1 copy, differs by 5 parts
          apartment:8
          + screw steel 5 at 0 0 0
      plan 3: 1 copy, first apartment:9
      11 assemblies: 3 plans, 5 variants
      """)
  })
}

test "a count in the plans has commas only before a noun" with scenarios {
  with_house(() => {
    usual = assembly("apartment", "0 0 0", [])
    odd = assembly("apartment", "1 0 0", ["screw steel 1500 at 2000 0 0"])
    expect run_command("fold - many.idx", input: "{usual}\n".repeat(1000) + odd).exit_code == 0
    expect run_command("plans many.idx --within 1500") == prints("""
      plan 1: 1,000 copies, first apartment:1
        variant: 1 copy, differs by 1,500 parts
          apartment:1001
          + screw steel 1500 at 2000 0 0
      1,001 assemblies: 1 plan, 1 variant
      """)
  })
}

fn phased_floor(z: Int, hinges: [Int]) -> Text {
  leaf: Text = "leaf oak 1 at 0 0 0"
  door = assembly("door", "1000 0 0", [leaf] + hinges.map(at => "hinge steel 1 at 0 0 {at}"))
  assembly("floor", "0 0 {z}", [
    assembly("apartment", "0 0 0", [door, "tile ceramic 4 at 300 2000 0"]),
    assembly("apartment", "8000 0 0", ["tile marble 9 at 500 500 0"]),
  ])
}

// Its third and fourth floors each lack a hinge, and its sixth has only two pumps.
fn with_phased_tower(scene: fn()) {
  floors = [
    phased_floor(0, [200, 1800]),
    phased_floor(3000, [200, 1800]),
    phased_floor(6000, [200]),
    phased_floor(9000, [200]),
    phased_floor(12000, [200, 1800]),
    assembly("floor", "0 0 15000", ["pump steel 2 at 0 0 0"]),
  ]
  scenarios.run(main, autostart: false, () => {
    expect run_command("fold - tower.idx", input: floors.join("\n"))
      == prints("80 parts in 21 assemblies (8 distinct), saved in 272 bytes")
    scene()
  })
}

test "count adds up several places" with scenarios {
  with_phased_tower(() => {
    expect run_command("count tower.idx floor:2 floor:3/apartment:1 floor:6/pump:2")
      == prints("ceramic 8\nmarble 9\noak 2\nsteel 4")
    for words in ["floor:5 floor:1 floor:2 --by kind", "floor:1 --by kind floor:2 floor:5"] {
      expect run_command("count tower.idx {words}")
        == prints("apartment 6\ndoor 3\nfloor 3\nhinge 6\nleaf 3\ntile 39")
    }
  })
}

test "count takes what several paths cover only once" with scenarios {
  with_phased_tower(() => {
    expect run_command("count tower.idx floor:2/apartment:1/door:1 floor:2 floor:02 floor:2")
      == prints("ceramic 4\nmarble 9\noak 1\nsteel 2")
    expect run_command("count tower.idx floor:6/pump:2 floor:6/pump:1 floor:6/pump:2")
      == prints("steel 2")
  })
}

test "plans sorts several places together" with scenarios {
  with_phased_tower(() => {
    expect run_command("plans tower.idx floor:4 floor:3 floor:1") == prints("""
      plan 1: 3 copies, first floor:1/apartment:2
      plan 2: 2 copies, first floor:3/apartment:1
        variant: 1 copy, differs by 1 part
          floor:1/apartment:1
          + hinge steel 1 at 1000 0 1800 in door:1
      6 assemblies: 2 plans, 1 variant
      """)
    expect run_command("plans tower.idx floor:6 floor:3 floor:2/apartment:1 --kind door")
      == prints("""
        plan 1: 1 copy, first floor:2/apartment:1/door:1
          variant: 1 copy, differs by 1 part
            floor:3/apartment:1/door:1
            - hinge steel 1 at 0 0 1800
        2 assemblies: 1 plan, 1 variant
        """)
    expect run_command("plans tower.idx floor:6 floor:1/apartment:2 --kind door")
      == refuses(1, "the model has no assembly of the kind door at or under any of those paths")
  })
}

test "plans takes an apartment that several paths cover only once" with scenarios {
  with_phased_tower(() => {
    expect run_command("plans tower.idx floor:3/apartment:1 floor:1 floor:3/apartment:1 floor:3")
      == run_command("plans tower.idx floor:1 floor:3")
  })
}

test "places of different kinds go by the order of numbering, and not by name" with scenarios {
  with_house(() => {
    flat = assembly("flat", "0 0 0", [])
    text = [assembly("wing", "0 0 0", [flat]), assembly("annex", "1 0 0", [flat])].join("\n")
    expect run_command("fold - site.idx", input: text).exit_code == 0
    expect run_command("plans site.idx annex:1 wing:1 --kind flat")
      == prints("plan 1: 2 copies, first wing:1/flat:1\n2 assemblies: 1 plan, 0 variants")
  })
}

test "one wrong path among several means no answer" with scenarios {
  with_phased_tower(() => {
    verb = each("count", "plans")
    for (paths, missing) in [
      ("floor:1 floor:9 floor:7", "floor:9"),
      ("floor:7/door:1 floor:9 floor:1", "floor:7"),
      ("floor:1 floor:1/apartment:3", "floor:1/apartment:3"),
      ("floor:6/pump:1 floor:6/pump:1/pin:1", "floor:6/pump:1/pin:1"),
    ] {
      expect run_command("{verb} tower.idx {paths}") == refuses(1, "the model has no {missing}")
    }

    for paths in ["floor:9 floor", "floor floor:9", "floor:1 floor:1/"] {
      expect run_command("{verb} tower.idx {paths}")
        == refuses(2, "a path has to look like floor:12/apartment:3")
    }
  })
}

test "counts are the unfolded model's, whatever the paths' order" (seed: u64) with scenarios {
  var rng = random.new(seed)
  tower = plain.random_model(edit rng)
  text = tower.listing(edit rng)
  var paths = tower.random_paths(edit rng)
  scenarios.run(main, autostart: false, () => {
    write_file("new.idx", helpers.file_of(text))
    write_file("old.idx", old_writer.encode(helpers.unpacked_of(text)))
    for grouping in ["material", "kind"] {
      expected = CommandResult { stdout: tower.counts(paths, grouping == "kind") }
      for file in ["new.idx", "old.idx"] {
        rng.shuffle(edit paths)
        expect run_command("count --by {grouping} {file} {paths.join(" ")}".trim()) == expected
      }
    }
  })
}

// The report has to be the unfolded model's, from an index of either format, and with the paths in
// any order.
fn check_plans(tower: Node, edit rng: random.Rng, paths: [Text], kind: Str, limit: Size) {
  text = tower.listing(edit rng)
  expected = tower.plans(paths, kind, limit)
  scenarios.run(main, autostart: false, () => {
    write_file("new.idx", helpers.file_of(text))
    write_file("old.idx", old_writer.encode(helpers.unpacked_of(text)))
    for file in ["new.idx", "old.idx"] {
      var given = copy paths
      rng.shuffle(edit given)
      found = run_command("plans --kind {kind} --within {limit} {file} {given.join(" ")}".trim())
      expect found.stdout == expected and found.exit_code == Int(expected.is_empty())
    }
  })

  // These models are too small to need the sieve, so it has to be made to take over.
  var index = helpers.index_of(text)
  turns = Designs.find(edit index, helpers.scope_of(paths.join(" ")), kind).in_turn
  usual = plans.sort(edit index, turns, limit)
  expect plans.sort(edit index, turns, limit, first_credit: -1) == usual
}

test "the plans are the unfolded model's" (seed: u64, of_doors: Bool, limit: Limit) with scenarios {
  var rng = random.new(seed)
  tower = plain.random_model(edit rng)
  paths = tower.random_paths(edit rng)
  check_plans(tower, edit rng, paths, if of_doors { "door" } else { "apartment" }, limit)
}

type Few = Int where 0 <= it < 4
data Flat { x: Few, tiles: Few, planks: Few, is_boxed: Bool }
type Flats = List<Flat> where it.size <= 12

fn Flat.node(self) -> Node {
  tile = Node { kind: "tile", material: "clay", x: 0, y: 0, z: 0 }
  plank = Node { ..tile, kind: "plank", material: "oak" }
  parts = List.filled(@tiles, tile) + List.filled(@planks, plank)
  box = Node { ..tile, kind: "box", material: none, children: parts }
  Node { ..box, kind: "flat", x: @x, children: if @is_boxed { [box] } else { parts } }
}

// With so few choices, designs often tie for their turn, and plans for the nearest.
test "a crowded row's plans are the unfolded model's" (flats: Flats, limit: Few) with scenarios {
  var rng = random.new(1)
  row = Node {
    kind: "",
    material: none,
    x: 0,
    y: 0,
    z: 0,
    children: flats.map(flat => flat.node()),
  }

  check_plans(row, edit rng, [], "flat", limit)
}

fn tile_row(y: Int, xs: [Int]) -> List<Text> { xs.map(x => "tile clay 1 at {200 * x} {y} 0") }

test "apartments with the same parts in different places" with scenarios {
  with_house(() => {
    row = [
      assembly("apartment", "0 0 0", tile_row(0, [0, 1, 2, 3, 4, 5, 6])),
      assembly("apartment", "8000 0 0", tile_row(900, [0, 1, 2, 3, 4, 5]) + tile_row(0, [6])),
      assembly("apartment", "16000 0 0", tile_row(0, [0, 1]) + tile_row(900, [2, 3, 4, 5, 6])),
    ]
    expect run_command("fold - tiles.idx", input: row.join("\n"))
      == prints("21 parts in 3 assemblies (3 distinct), saved in 120 bytes")
    expect run_command("plans tiles.idx") == prints("""
      plan 1: 1 copy, first apartment:1
      plan 2: 1 copy, first apartment:2
        variant: 1 copy, differs by 3 parts
          apartment:3
          - tile clay 1 at 1200 0 0
          - tile clay 1 at 0 900 0
          - tile clay 1 at 200 900 0
          + tile clay 1 at 0 0 0
          + tile clay 1 at 200 0 0
          + tile clay 1 at 1200 900 0
      3 assemblies: 2 plans, 1 variant
      """)
  })
}
