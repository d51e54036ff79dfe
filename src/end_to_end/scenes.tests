// What the tests in this folder share. They all run the real main, on a simulated machine.
import server/scenarios { CommandResult, run_command, write_file }
import ../main
import ../testing/helpers { house }

pub fn on_a_machine(scene: fn()) { scenarios.run(main.main, autostart: false, scene) }

// Runs a test's commands on a machine that has house.txt, and its index in house.idx.
pub fn with_house(scene: fn()) {
  on_a_machine(() => {
    write_file("house.txt", house)
    expect run_command("fold house.txt house.idx")
      == prints("73 parts in 14 assemblies (6 distinct), saved in 274 bytes")
    scene()
  })
}

pub fn prints(lines: Str) -> CommandResult { CommandResult { stdout: "{lines}\n" } }

pub fn refuses(exit_code: Int, message: Str) -> CommandResult {
  CommandResult { exit_code, stderr: "parts: {message}\n" }
}

pub fn assembly(kind: Str, position: Str, contents: [Text]) -> Text {
  "{kind} at {position} \{\n{contents.join("\n")}\n}"
}

// An export in the building's coordinates places every assembly at its parent's origin.
pub fn at_origin(kind: Str, contents: [Text]) -> Text { assembly(kind, "0 0 0", contents) }

// A floor with two apartments. The first has some tiles, and a door with hinges at these heights.
pub fn tower_floor(z: Int, hinges: [Int], tiles: Int, second_apartment: [Text]) -> Text {
  leaf: Text = "leaf oak 1 at 0 0 0"
  door = assembly("door", "1000 0 0", [leaf] + hinges.map(at => "hinge steel 1 at 0 0 {at}"))
  assembly("floor", "0 0 {z}", [
    assembly("apartment", "0 0 0", ["tile ceramic {tiles} at 300 2000 0", door]),
    assembly("apartment", "8000 0 0", second_apartment),
  ])
}
