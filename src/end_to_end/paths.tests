// `count` and `plans`, when they're given several paths.
import random
import server/scenarios { CommandResult, run_command, write_file }
import ../testing/helpers
import ../testing/old_writer
import ../testing/plain
import ./scenes { assembly, on_a_machine, prints, refuses, tower_floor }

// Its third and fourth floors each lack a hinge, and its sixth has only two pumps.
fn with_phased_tower(scene: fn()) {
  marble: List<Text> = ["tile marble 9 at 500 500 0"]
  floors = [
    tower_floor(0, [200, 1800], 4, marble),
    tower_floor(3000, [200, 1800], 4, marble),
    tower_floor(6000, [200], 4, marble),
    tower_floor(9000, [200], 4, marble),
    tower_floor(12000, [200, 1800], 4, marble),
    assembly("floor", "0 0 15000", ["pump steel 2 at 0 0 0"]),
  ]
  on_a_machine(() => {
    expect run_command("fold - tower.idx", input: floors.join("\n"))
      == prints("80 parts in 21 assemblies (8 distinct), saved in 272 bytes")
    scene()
  })
}

test "count adds up several places" with scenarios {
  with_phased_tower(() => {
    expect run_command("count tower.idx floor:2 floor:3/apartment:1 floor:6/pump:2")
      == prints("ceramic 8\nmarble 9\noak 2\nsteel 4")
    for words in ["floor:5 floor:1 floor:2 --by kind", "floor:1 --by kind floor:2 floor:5"] {
      expect run_command("count tower.idx {words}")
        == prints("apartment 6\ndoor 3\nfloor 3\nhinge 6\nleaf 3\ntile 39")
    }
  })
}

test "count takes what several paths cover only once" with scenarios {
  with_phased_tower(() => {
    expect run_command("count tower.idx floor:2/apartment:1/door:1 floor:2 floor:02 floor:2")
      == prints("ceramic 4\nmarble 9\noak 1\nsteel 2")
    expect run_command("count tower.idx floor:6/pump:2 floor:6/pump:1 floor:6/pump:2")
      == prints("steel 2")
  })
}

test "plans sorts several places together" with scenarios {
  with_phased_tower(() => {
    expect run_command("plans tower.idx floor:4 floor:3 floor:1") == prints("""
      plan 1: 3 copies, first floor:1/apartment:2
      plan 2: 2 copies, first floor:3/apartment:1
        variant: 1 copy, differs by 1 part
          floor:1/apartment:1
          + hinge steel 1 at 1000 0 1800 in door:1
      6 assemblies: 2 plans, 1 variant
      """)
    expect run_command("plans tower.idx floor:6 floor:3 floor:2/apartment:1 --kind door")
      == prints("""
        plan 1: 1 copy, first floor:2/apartment:1/door:1
          variant: 1 copy, differs by 1 part
            floor:3/apartment:1/door:1
            - hinge steel 1 at 0 0 1800
        2 assemblies: 1 plan, 1 variant
        """)
    expect run_command("plans tower.idx floor:6 floor:1/apartment:2 --kind door")
      == refuses(1, "the model has no assembly of the kind door at or under any of those paths")
  })
}

test "plans takes an apartment that several paths cover only once" with scenarios {
  with_phased_tower(() => {
    expect run_command("plans tower.idx floor:3/apartment:1 floor:1 floor:3/apartment:1 floor:3")
      == run_command("plans tower.idx floor:1 floor:3")
  })
}

test "places of different kinds go by the order of numbering, and not by name" with scenarios {
  on_a_machine(() => {
    flat = assembly("flat", "0 0 0", [])
    text = [assembly("wing", "0 0 0", [flat]), assembly("annex", "1 0 0", [flat])].join("\n")
    expect run_command("fold - site.idx", input: text).exit_code == 0
    expect run_command("plans site.idx annex:1 wing:1 --kind flat")
      == prints("plan 1: 2 copies, first wing:1/flat:1\n2 assemblies: 1 plan, 0 variants")
  })
}

test "one wrong path among several means no answer" with scenarios {
  with_phased_tower(() => {
    verb = each("count", "plans")
    for (paths, missing) in [
      ("floor:1 floor:9 floor:7", "floor:9"),
      ("floor:7/door:1 floor:9 floor:1", "floor:7"),
      ("floor:1 floor:1/apartment:3", "floor:1/apartment:3"),
      ("floor:6/pump:1 floor:6/pump:1/pin:1", "floor:6/pump:1/pin:1"),
    ] {
      expect run_command("{verb} tower.idx {paths}") == refuses(1, "the model has no {missing}")
    }

    for paths in ["floor:9 floor", "floor floor:9", "floor:1 floor:1/"] {
      expect run_command("{verb} tower.idx {paths}")
        == refuses(2, "a path has to look like floor:12/apartment:3")
    }
  })
}

test "counts are the unfolded model's, whatever the paths' order" (seed: u64) with scenarios {
  var rng = random.new(seed)
  tower = plain.random_model(edit rng)
  text = tower.listing(edit rng)
  var paths = tower.random_paths(edit rng)
  on_a_machine(() => {
    write_file("new.idx", helpers.file_of(text))
    write_file("old.idx", old_writer.encode(helpers.unpacked_of(text)))
    for grouping in ["material", "kind"] {
      expected = CommandResult { stdout: tower.counts(paths, grouping == "kind") }
      for file in ["new.idx", "old.idx"] {
        rng.shuffle(edit paths)
        expect run_command("count --by {grouping} {file} {paths.join(" ")}".trim()) == expected
      }
    }
  })
}
