// Runs the real main on a simulated machine. Each command's own tests are in main/, and share these
// helpers.
import server/scenarios { CommandResult, run_command, start_command, write_file }

pub const trefoil = "X..O.\n.X..O\nO.X..\n.O.X.\n..O.X\n"
pub const twist = "++.\n+.+\n.++\n"

pub fn with_tool(scene: fn()) {
  scenarios.run(main, autostart: false, files: [("trefoil", trefoil), ("twist", twist)], scene)
}

pub fn refusal(message: Str) -> CommandResult {
  CommandResult { exit_code: 2, stderr: "untangle: {message}\n" }
}

pub fn scrambled(size: Int, seed: Int) -> Text {
  run_command("scramble --size {size} --seed {seed}").stdout
}

pub fn played(drawing: Str, options: Str, input: Str) -> CommandResult {
  write_file("p.txt", drawing)
  run_command("play p.txt {options}", input)
}

test "a command line with no command exits with 2" with scenarios {
  with_tool(() => { expect run_command("").exit_code == 2 })
}

test "a reader that goes away ends the tool with 141" with scenarios {
  with_tool(() => {
    process = start_command("{each("solve", "play")} twist")
    process.close_output()
    expect process.wait_for_exit(1m) == 141
  })
}
