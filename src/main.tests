// These tests run the real main on a simulated machine.
import server/scenarios {
  CommandResult, check_all_or_nothing, read_file, read_file_bytes, run_command, write_file,
}

const house: [u8] = embed "../samples/house.txt"

// Runs a test's commands on a machine that has house.txt, and its index in house.idx.
fn with_house(scene: fn()) {
  scenarios.run(main, autostart: false, () => {
    write_file("house.txt", house)
    expect run_command("fold house.txt house.idx")
      == prints("73 parts in 14 assemblies (6 distinct), saved in 380 bytes")
    scene()
  })
}

fn prints(lines: Str) -> CommandResult { CommandResult { stdout: "{lines}\n" } }

fn refuses(exit_code: Int, message: Str) -> CommandResult {
  CommandResult { exit_code, stderr: "parts: {message}\n" }
}

test "a model can come from standard input, with CR LF and no last newline" with scenarios {
  with_house(() => {
    input = house.utf8_lossy().trim().replace("\n", "\r\n")
    expect run_command("fold - piped.idx", input: input).exit_code == 0
    expect read_file_bytes("piped.idx") == read_file_bytes("house.idx")
  })
}

test "a fold that's refused leaves the files as they were" with scenarios {
  with_house(() => {
    saved = read_file_bytes("house.idx")
    expect run_command("fold - house.idx", input: "tile clay 1 at 0 0 0\n}")
      == refuses(2, "line 2: this `}` has no assembly to close")
    expect run_command("fold none house.idx") == refuses(2, "\"none\": no such file or folder")
    expect run_command("fold house.txt ./house.txt")
      == refuses(2, "the index would overwrite the model")
    expect run_command("fold house.idx house.txt").exit_code == 2
    expect read_file_bytes("house.idx") == saved and read_file_bytes("house.txt") == house.list()
  })
}

test "whatever fails, the index is the old one or the new one" with scenarios {
  with_house(() => {
    write_file("shed.txt", "plank pine 40 at 0 0 0")
    check_all_or_nothing("fold shed.txt house.idx")
  })
}
