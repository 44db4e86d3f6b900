// These tests run the real main on a simulated machine.
import server/scenarios { CommandResult, read_file, run_command, write_file }

fn with_venue(text: Str, scene: fn()) {
  scenarios.run(main, autostart: false, files: [("venue.txt", text)], scene)
}

test "a mistake in the venue gives 1, and a file that can't be read gives 2" with scenarios {
  with_venue("units feet", () => {
    expect run_command("venue.txt plot") == CommandResult {
      exit_code: 1,
      stderr: "lightplot: line 1: expected a colon, as in `spot Pulpit: at -9 4`\n",
    }

    expect run_command("x plot")
      == CommandResult { exit_code: 2, stderr: "lightplot: \"x\": no such file or folder\n" }
  })
}

const chapel = """
  units: feet
  stage: width 30, depth 20
  bar Front: from -10 -10, to 10 -10, height 20, positions 2
  lamp Par: beam 20, watts 500, count 4
  circuit A: watts 1800
  spot Pulpit: at 0 0
  spot Altar: at 0 2
  """

test "the summary gives the short spots and each circuit's load" with scenarios {
  with_venue(chapel, () => {
    expect run_command("venue.txt plot") == CommandResult {
      stdout: """
        1 of 2 spots lit from both sides, with 2 lamps.
        Altar: No light from either side: the positions that would do are taken.
        Circuit A: 1000 of 1800 W

        """,
    }
  })
}

test "the plan is saved in a new folder" with scenarios {
  with_venue(chapel, () => {
    expect run_command("venue.txt plot").exit_code == 0
    expect (read_file("plot/plan.svg") else "").contains(">Not lit from both sides<")
  })
}

test "a failed save gives 3, and a drawing never replaces the venue" with scenarios {
  with_venue(chapel, () => {
    expect run_command("venue.txt venue.txt").exit_code == 3
    write_file("plan.svg", chapel)
    expect run_command("plan.svg .").exit_code == 3 and read_file("plan.svg") == chapel
  })
}

test "a card for a bar that's gone is removed, and other files are left" with scenarios {
  with_venue(chapel + "\nbar Back: from -9 5, to 9 5, height 20, positions 3", () => {
    expect run_command("venue.txt plot").exit_code == 0
    expect (read_file("plot/card-2.svg") else "").contains("<title>Back</title>")

    write_file("plot/card-02.svg", "mine")
    write_file("venue.txt", chapel)
    expect run_command("venue.txt plot").exit_code == 0
    expect (read_file("plot/card-1.svg") else "").contains("<title>Front</title>")
    expect read_file("plot/card-2.svg") is none and read_file("plot/card-02.svg") == "mine"
  })
}
