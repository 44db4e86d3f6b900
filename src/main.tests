// These tests run the real main on a simulated machine.
import server/scenarios { CommandResult, run_command }

fn with_venue(text: Str, scene: fn()) {
  scenarios.run(main, autostart: false, files: [("venue.txt", text)], scene)
}

test "a mistake in the venue gives 1, and a file that can't be read gives 2" with scenarios {
  with_venue("units feet", () => {
    expect run_command("venue.txt") == CommandResult {
      exit_code: 1,
      stderr: "lightplot: line 1: expected a colon, as in `spot Pulpit: at -9 4`\n",
    }

    expect run_command("x")
      == CommandResult { exit_code: 2, stderr: "lightplot: \"x\": no such file or folder\n" }
  })
}
