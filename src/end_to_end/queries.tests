// `count`, `locate` and `number`, and the forms that their command lines can take.
import codec
import server/scenarios { CommandResult, run_command, write_file }
import ./scenes { on_a_machine, prints, refuses, with_house }

test "count" with scenarios {
  with_house(() => {
    expect run_command("count house.idx")
      == prints("ceramic 5\nconcrete 2\nmarble 1\noak 6\nsteel 59")
    expect run_command("count house.idx floor:1")
      == prints("ceramic 3\nconcrete 1\noak 3\nsteel 30")
    expect run_command("count house.idx floor:2/apartment:2 --by kind")
      == prints("apartment 1\ndoor 1\nhinge 1\nleaf 1\nscrew 8\ntile 1")
    expect run_command("count house.idx floor:3/door:1") == refuses(1, "the model has no floor:3")
    expect run_command("count house.idx floor")
      == refuses(2, "a path has to look like floor:12/apartment:3")
    expect run_command("count house.txt") == refuses(2, "this isn't a parts index")
  })
}

test "locate and number" with scenarios {
  with_house(() => {
    expect run_command("locate house.idx 5 --kind door")
      == prints("floor:2/apartment:2/door:1 at 9000 0 3000")
    expect run_command("number house.idx floor:2/apartment:2/door:1 --kind door") == prints("5")
    expect run_command("locate house.idx 1") == prints("floor:1/slab:1 at 0 0 -200")
    expect run_command("locate house.idx 73")
      == prints("floor:2/apartment:3/screw:8 at 16500 4000 3900")
    expect run_command("number house.idx floor:2/apartment:3/screw:8") == prints("73")
  })
}

test "a number or a path that has no answer" with scenarios {
  with_house(() => {
    expect run_command("locate house.idx 74") == refuses(1, "there's no part 74: the model has 73")
    expect run_command("locate house.idx 0 --kind door")
      == refuses(1, "there's no door 0: the model has 6")
    expect run_command("number house.idx floor:1/slab:2")
      == refuses(1, "the model has no floor:1/slab:2")
    expect run_command("number house.idx floor:1")
      == refuses(1, "floor:1 is an assembly, so give its kind with --kind")
    expect run_command("number house.idx floor:1 --kind door")
      == refuses(1, "floor:1 isn't of the kind door")
    expect run_command("locate house.idx 1 --kind=").exit_code == 2
  })
}

test "a query's usual form does what its other forms do" with scenarios {
  with_house(() => {
    for (verb, operands, option) in [
      ("count", "house.idx", ""),
      ("count", "house.idx", "--by kind"),
      ("count", "house.idx floor:2", "--by material"),
      ("count", "house.idx floor:2", "--by color"),
      ("count", "house.idx floor:2 floor:1", ""),
      ("count", "house.idx floor:2 floor:1/slab:1 floor:2", "--by kind"),
      ("count", "house.idx floor:2 floor:3 floor", ""),
      ("count", "house.idx", "--kind door"),
      ("count", "missing.idx floor", ""),
      ("locate", "house.idx 007", "--kind hinge"),
      ("locate", "house.idx 7", "--kind a/b"),
      ("locate", "house.idx 99999999999999999999", ""),
      ("locate", "house.idx", "--kind door"),
      ("number", "house.idx floor:1", "--kind floor"),
      ("number", "house.idx floor:1", "--by kind"),
    ] {
      expect run_command("{verb} {operands} {option}".trim())
        == run_command("{verb} {option} -- {operands}".replace("  ", " "))
    }
  })
}

test "an index that an earlier version saved from an empty model still answers" with scenarios {
  on_a_machine(() => {
    saved = "504152545349580202448000080c010000e39d010e0000000000000094b113e9"
    write_file("empty.idx", codec.from_hex(saved) else panic("it's in hex"))
    expect run_command("count empty.idx") == CommandResult {}
    expect run_command("locate empty.idx 1") == refuses(1, "there's no part 1: the model has 0")
    expect run_command("number empty.idx floor:1") == refuses(1, "the model has no floor:1")
    expect run_command("outliers empty.idx")
      == refuses(1, "the model has no assembly of the kind apartment")
  })
}
