// These tests run the real main on a simulated machine.
import server/scenarios { CommandResult, run_command }

const house: [u8] = embed "../examples/house.json"

fn with_tool(scene: fn()) {
  scenarios.run(main, autostart: false, files: [("house.json", house.utf8_lossy())], scene)
}

test "a job is read from a file or from standard input" with scenarios {
  with_tool(() => {
    expected = CommandResult { stdout: "Wall: 9600 x 7400 mm\n" }
    expect run_command("house.json") == expected
    expect run_command("-", input: house.utf8_lossy()) == expected
  })
}

test "a job that can't be read exits with 2" with scenarios {
  with_tool(() => {
    expect run_command("x")
      == CommandResult { exit_code: 2, stderr: "scaffold: \"x\": no such file or folder\n" }
    expect run_command("-", input: `{}`)
      == CommandResult { exit_code: 2, stderr: "scaffold: \"wall\": is needed\n" }
  })
}
