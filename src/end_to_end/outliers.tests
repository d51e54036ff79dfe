// The `outliers` command.
import server/scenarios { CommandResult, run_command }
import ./scenes { on_a_machine, prints, refuses, with_house }

test "outliers" with scenarios {
  with_house(() => {
    expect run_command("outliers house.idx") == prints("""
      floor:2/apartment:2 differs by 2 parts from apartment:1 (2 of 3 siblings)
        - tile ceramic 1 at 300 2000 0
        - hinge steel 1 at 1000 0 1800
        + tile marble 1 at 300 2000 0
      """)
    expect run_command("outliers house.idx --within 1") == CommandResult {}
    expect run_command("outliers house.idx --kind floor").stdout.starts_with("floor:2 differs by 2")
    expect run_command("outliers house.idx --kind flat")
      == refuses(1, "the model has no assembly of the kind flat")
    expect run_command("outliers house.idx --within -1").exit_code == 2
  })
}

test "an outlier may have the same parts as its sibling" with scenarios {
  on_a_machine(() => {
    text = "apartment at 0 0 0 \{\n}\napartment at 9 0 0 \{\nroom at 0 0 0 \{\n}\n}"
    expect run_command("fold - empty.idx", input: text).exit_code == 0
    expect run_command("outliers empty.idx")
      == prints("apartment:2 differs only in its grouping from apartment:1 (1 of 2 siblings)")
  })
}
