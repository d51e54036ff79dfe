// What `fold` does to the file that it's given as its output.
import server/scenarios {
  check_all_or_nothing, check_concurrent, read_file_bytes, run_command, start_command, write_file,
}
import ../testing/helpers { house }
import ./scenes { on_a_machine, prints, refuses, with_house }

test "a fold replaces an index or an empty file" with scenarios {
  with_house(() => {
    write_file("empty", "")
    for output in ["house.idx", "empty"] {
      expect run_command("fold - {output}", input: "plank pine 40 at 0 0 0").exit_code == 0
      expect run_command("count {output}") == prints("pine 40")
    }
  })
}

test "a fold that's refused leaves the files as they were" with scenarios {
  with_house(() => {
    saved = read_file_bytes("house.idx")
    expect run_command("fold - house.idx", input: "tile clay 1 at 0 0 0\n}")
      == refuses(2, "line 2: this `}` has no assembly to close")
    expect run_command("fold none house.idx") == refuses(2, "\"none\": no such file or folder")
    for source in ["./house.txt", "house.idx", "-"] {
      expect run_command("fold {source} house.txt")
        == refuses(2, "the output isn't an index or an empty file, so it's left alone")
    }

    expect read_file_bytes("house.idx") == saved and read_file_bytes("house.txt") == house.list()
  })
}

test "a model that starts as an index does is left alone" with scenarios {
  on_a_machine(() => {
    text = "PARTSIX steel 1 at 0 0 0\n"
    write_file("six.txt", text)
    expect run_command("fold six.txt six.txt").exit_code == 2
    expect read_file_bytes("six.txt") == text.bytes.list()
    expect run_command("count six.txt") == refuses(2, "this isn't a parts index")
  })
}

// As in `export | tee new.txt | parts fold - new.txt`.
test "a file that's written while the model is being read is left alone" with scenarios {
  with_house(() => {
    write_file("empty", "")
    output = each("new.txt", "empty", "house.idx")
    folding = start_command("fold - {output}")
    expect folding.wait_for_exit(1s) is none

    write_file(output, house)
    folding.type_bytes(house)
    folding.close_input()
    expect folding.wait_for_exit(1s) == 2
    expect read_file_bytes(output) == house.list()
  })
}

test "a fold whose summary has no reader has still succeeded" with scenarios {
  with_house(() => {
    folding = start_command("fold - house.idx")
    folding.close_output()
    folding.type_text("plank pine 40 at 0 0 0")
    folding.close_input()
    expect folding.wait_for_exit(1s) == 0
    expect folding.stderr() == "parts: the index is saved, but its summary couldn't be printed\n"
    expect run_command("count house.idx") == prints("pine 40")
  })
}

test "whatever fails, the index is the old one or the new one" with scenarios {
  with_house(() => {
    write_file("shed.txt", "plank pine 40 at 0 0 0")
    check_all_or_nothing("fold shed.txt house.idx")
  })
}

test "a fold can run at the same time as a query, or as another fold" with scenarios {
  with_house(() => {
    write_file("shed.txt", "plank pine 40 at 0 0 0")
    write_file("fence.txt", "post oak 9 at 0 0 0")
    other = each("count house.idx", "locate house.idx 5", "fold fence.txt house.idx")
    check_concurrent(other, "fold shed.txt house.idx")
  })
}
