// Whole runs with --from. The search behind them is tested in rehang.tests.
import server/scenarios { CommandResult, read_file, run_command, write_file }
import ./commands { room, with_venue }

const two_readers = """
  lamp Profile: beam 26, watts 575, count 6
  circuit A, stage left: watts 2400
  spot Pulpit: at 0 0
  spot Reader: at -6 4
  """

test "an unchanged venue's own rig needs no work, and can't be saved over" with scenarios {
  with_venue(room + two_readers, () => {
    lit = "2 of 2 spots lit from both sides, with 4 lamps.\nCircuit A, stage left: 2300 of 2400 W\n"
    expect run_command("venue.txt advent") == CommandResult { stdout: lit }
    expect run_command("venue.txt easter --from advent/rig.txt") == CommandResult {
      stdout: lit + "Work: 0 to take down, 0 to hang, 0 to re-aim, 0 to replug, 4 to leave.\n",
    }

    expect read_file("easter/rig.txt") == read_file("advent/rig.txt")
    expect (read_file("easter/card-1.svg") else "").contains(">This bar needs no work.<")

    card = read_file("advent/card-1.svg")
    refused = run_command("venue.txt advent --from advent/rig.txt")
    expect refused.exit_code == 3 and refused.stdout == "" and refused.stderr.contains("rig.txt")
    expect read_file("advent/card-1.svg") == card
  })
}

test "RIG may be empty, and may be in the folder under another name" with scenarios {
  with_venue(room + two_readers, () => {
    write_file("plot/up.txt", "")
    expect run_command("venue.txt plot --from plot/up.txt").stdout
      .ends_with("W\nWork: 0 to take down, 4 to hang, 0 to re-aim, 0 to replug, 0 to leave.\n")
    expect read_file("plot/up.txt") == ""
  })
}

test "a mistake in RIG gives 1, an unreadable RIG gives 2, and nothing is saved" with scenarios {
  with_venue(room + "lamp Profile: beam 26, watts 575, count 6\ncircuit A: watts 2400", () => {
    write_file(
      "up.txt",
      """
        # Two lamps in one place.
        hung Profile: bar Front, position 2, circuit A
        hung Profile: bar Front, position 2
        """,
    )
    expect run_command("venue.txt out --from up.txt") == CommandResult {
      exit_code: 1,
      stderr: "lightplot: rig line 3: line 2 already has a lamp at this position\n",
    }

    expect run_command("venue.txt out --from x")
      == CommandResult { exit_code: 2, stderr: "lightplot: \"x\": no such file or folder\n" }
    expect read_file("out/plan.svg") is none and read_file("out/rig.txt") is none
  })
}

fn expect_rehang(venue: Str, rig: Str, summary: Str) {
  with_venue(room + venue, () => {
    write_file("up.txt", rig)
    expect run_command("venue.txt out --from up.txt") == CommandResult { stdout: "{summary}\n" }
  })
}

test "bolted lamps that light nobody are idle, and take their positions" with scenarios {
  venue = """
    lamp Profile: beam 26, watts 575, count 3
    lamp Pin: beam 5, watts 50, count 2
    circuit A: watts 2400
    spot Piano: at -10 0
    """
  rig = """
    hung Pin: bar Front, position 1, circuit A, pan 56.31, tilt 34.74, bolted
    hung Pin: bar Front, position 7, bolted
    hung Profile: bar Front, position 4, pan 0.00, tilt 51.34, bolted
    hung Profile: bar Front, position 6, circuit A, pan -45.00, tilt 41.47
    """
  expect_rehang(venue, rig, """
    0 of 1 spot lit from both sides, with 1 lamp.
    Piano: No light from the left: the positions that would do are taken.
    Circuit A: 575 of 2400 W
    Work: 0 to take down, 0 to hang, 1 to re-aim, 1 to replug, 2 to leave.
    """)
}

test "a bolted lamp that no circuit there can power is unplugged" with scenarios {
  venue = """
    units: feet
    stage: width 30, depth 20
    bar Left: from -10 -10, to -10 -10, height 18, positions 1
    bar Right: from 10 -10, to 10 -10, height 18, positions 1
    lamp Profile: beam 26, watts 575, count 2
    circuit A, bar 2: watts 2400, bar Left
    circuit B: watts 500, bar Right
    spot Pulpit: at 0 0
    """
  rig = """
    hung Profile: bar Left, position 1, circuit A: bar 2, pan 45.00, tilt 41.47
    hung Profile: bar Right, position 1, circuit A: bar 2, pan -45.00, tilt 41.47, bolted
    """
  with_venue(venue, () => {
    write_file("up.txt", rig)
    expect run_command("venue.txt out --from up.txt") == CommandResult {
      stdout: """
        0 of 1 spot lit from both sides, with 1 lamp.
        Pulpit: No light from the right: no circuit there can power a lamp that would do.
        Circuit A, bar 2: 575 of 2400 W
        Circuit B: 0 of 500 W
        Work: 0 to take down, 0 to hang, 0 to re-aim, 1 to replug, 1 to leave.

        """,
    }
  })
}

test "a lamp that's up is used, even if it has to be re-aimed" with scenarios {
  venue = """
    lamp Profile: beam 26, watts 575, count 6
    circuit A: watts 2400
    spot Pulpit: at 0 0
    spot Reader: at -6 4
    """
  rig = """
    # As we found it.
    hung Profile: bar Front, position 1, circuit A, pan 56.31, tilt 34.74
    hung profile: bar Front, position 5, circuit a
    """
  expect_rehang(venue, rig, """
    2 of 2 spots lit from both sides, with 4 lamps.
    Circuit A: 2300 of 2400 W
    Work: 0 to take down, 2 to hang, 1 to re-aim, 0 to replug, 1 to leave.
    """)
}

test "a rig that hits a screen and overloads a circuit is mended" with scenarios {
  venue = """
    lamp Profile: beam 26, watts 575, count 2
    circuit A: watts 1000
    circuit B: watts 600
    screen Lyrics: from 9 3, to 14 3, bottom 0, top 6
    spot Pulpit: at 0 0
    """
  rig = """
    hung Profile: bar Front, position 1, circuit A, pan 56.31, tilt 34.74
    hung Profile: bar Front, position 7, circuit A, pan -56.31, tilt 34.74
    """
  expect_rehang(venue, rig, """
    1 of 1 spot lit from both sides, with 2 lamps.
    Circuit A: 575 of 1000 W
    Circuit B: 575 of 600 W
    Work: 1 to take down, 1 to hang, 0 to re-aim, 0 to replug, 1 to leave.
    """)
}

test "a rig that exceeds a count is mended" with scenarios {
  venue = """
    lamp Profile: beam 26, watts 575, count 3
    lamp LED: beam 26, watts 150, count 1
    circuit A: watts 1200
    circuit B: watts 750
    spot Pulpit: at 0 0
    spot Reader: at -6 4
    """
  rig = """
    hung Profile: bar Front, position 1, circuit A, pan 32.74, tilt 36.91
    hung Profile: bar Front, position 2, circuit A, pan 45.00, tilt 41.47
    hung Profile: bar Front, position 5, circuit A, pan -38.16, tilt 35.07
    hung Profile: bar Front, position 6, circuit A, pan -45.00, tilt 41.47
    """
  expect_rehang(venue, rig, """
    2 of 2 spots lit from both sides, with 4 lamps.
    Circuit A: 1150 of 1200 W
    Circuit B: 725 of 750 W
    Work: 1 to take down, 1 to hang, 0 to re-aim, 1 to replug, 2 to leave.
    """)
}

test "the lamp on the wall cross is kept, from one rehang to the next" with scenarios {
  venue = """
    lamp Profile: beam 26, watts 575, count 4
    lamp Pin: beam 10, watts 150, count 2
    circuit A: watts 2400
    screen Lyrics: from -15 19, to -9 19, bottom 10, top 16
    spot Pulpit: at 0 0
    """
  rig = """
    hung Profile: bar Front, position 2, circuit A, pan 45.00, tilt 41.47
    # The cross on the back wall.
    hung Pin: bar Front, position 4, circuit A, pan 0.00, tilt 8.00, kept
    hung Pin: bar Front, position 5, circuit A, pan 10.00, tilt 8.00
    hung Profile: bar Front, position 6, circuit A, pan -45.00, tilt 41.47
    """
  with_venue(room + venue, () => {
    write_file("up.txt", rig)
    lit = "1 of 1 spot lit from both sides, with 2 lamps.\nCircuit A: 1300 of 2400 W\n"
    expect run_command("venue.txt lent --from up.txt") == CommandResult {
      stdout: lit + "Work: 1 to take down, 0 to hang, 0 to re-aim, 0 to replug, 3 to leave.\n",
    }

    expect run_command("venue.txt easter --from lent/rig.txt") == CommandResult {
      stdout: lit + "Work: 0 to take down, 0 to hang, 0 to re-aim, 0 to replug, 3 to leave.\n",
    }

    expect (read_file("easter/rig.txt") else "").lines().has(rig.lines()[2])
    expect (read_file("easter/card-1.svg") else "").contains(">kept, and stays on<")
  })
}

fn profiles(count: Int) -> Text {
  "lamp Profile: beam 26, watts 575, count {count}\ncircuit A: watts 2400\n"
}

test "a kept lamp doesn't light a spot, even if it points at one" with scenarios {
  rig = "hung Profile: bar Front, position 2, circuit A, pan 45.00, tilt 41.47, kept"
  expect_rehang(profiles(3) + "spot Pulpit: at 0 0", rig, """
    1 of 1 spot lit from both sides, with 2 lamps.
    Circuit A: 1725 of 2400 W
    Work: 0 to take down, 2 to hang, 0 to re-aim, 0 to replug, 1 to leave.
    """)
}

test "a short spot's reason counts a kept lamp as in use" with scenarios {
  rig = """
    hung Profile: bar Front, position 4, circuit A, pan 0.00, tilt 20.00, bolted, kept
    hung Profile: bar Front, position 6, circuit A, pan -45.00, tilt 41.47
    """
  expect_rehang(profiles(2) + "spot Pulpit: at 0 0", rig, """
    0 of 1 spot lit from both sides, with 1 lamp.
    Pulpit: No light from the left: the lamps that would do are in use.
    Circuit A: 1150 of 2400 W
    Work: 0 to take down, 0 to hang, 0 to re-aim, 0 to replug, 2 to leave.
    """)
}

test "a short spot's reason counts a kept lamp's position as taken" with scenarios {
  rig = "hung Profile: bar Front, position 1, kept, circuit A, pan -20.00, tilt 5.00"
  expect_rehang(profiles(3) + "spot Piano: at -10 0", rig, """
    0 of 1 spot lit from both sides, with 1 lamp.
    Piano: No light from the left: the positions that would do are taken.
    Circuit A: 1150 of 2400 W
    Work: 0 to take down, 1 to hang, 0 to re-aim, 0 to replug, 1 to leave.
    """)
}

test "a lamp that can't be kept gives 1, and nothing is saved" with scenarios {
  no_aim = """
    # We never wrote down its aim.
    hung Profile: bar Front, position 4, circuit A, kept
    """
  too_many = """
    hung Profile: bar Front, position 1, bolted
    hung Profile: bar Front, position 4, circuit A, pan 0.00, tilt 20.00, kept
    hung Profile: bar Front, position 7, circuit A, pan 15.00, tilt 20.00, kept
    """
  on_screen = "hung Pin: bar Front, position 4, circuit A, pan 0.00, tilt 8.00, kept\n"
  pin_and_screen = """
    lamp Pin: beam 10, watts 150
    screen Lyrics: from -6 19, to 6 19, bottom 10, top 16

    """
  (equipment, rig, why) = each(
    (profiles(3), no_aim, "line 2: a kept lamp needs `circuit`, `pan` and `tilt`"),
    (profiles(2), too_many, "line 3: more of `Profile` are bolted or kept than its count of 2"),
    (
      profiles(4) + pin_and_screen,
      on_screen,
      "line 1: this kept lamp's beam hits the screen `Lyrics`",
    ),
  )

  with_venue(room + equipment + "spot Pulpit: at 0 0", () => {
    write_file("up.txt", rig)
    expect run_command("venue.txt out --from up.txt")
      == CommandResult { exit_code: 1, stderr: "lightplot: rig {why}\n" }
    expect read_file("out/plan.svg") is none and read_file("out/rig.txt") is none
  })
}
