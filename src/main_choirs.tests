// Whole runs for groups that need nearly every position. See also shifting.tests.
import server/scenarios { CommandResult, run_command, write_file }
import ./commands { with_venue }

// Two rows of singers, 2 ft apart, under one bar.
fn choir(singers: Int, bar: Str) -> Text {
  var text = "units: feet\nstage: width 32, depth 24\nbar Front: {bar}\n"
  for y in [2, 6] {
    for x in 1 - singers / 2..singers / 2 by 2 { text += "spot Singer {x}/{y}: at {x} {y}\n" }
  }

  text
}

test "a choir of 24 under 50 positions is all lit" with scenarios {
  equipment = "lamp LED: beam 36, watts 150, count 100\ncircuit A: watts 20000"
  with_venue(choir(24, "from -25 -6, to 25 -6, height 10, positions 50") + equipment, () => {
    expect run_command("venue.txt out") == CommandResult {
      stdout: "24 of 24 spots lit from both sides, with 48 lamps.\nCircuit A: 7200 of 20000 W\n",
    }
  })
}

test "a rehang takes down a stray lamp to light all of a choir of 24" with scenarios {
  equipment = "lamp LED: beam 36, watts 150, count 100\nlamp Pin: beam 2, watts 50\n"
    + "circuit A: watts 20000"
  with_venue(choir(24, "from -25 -6, to 25 -6, height 10, positions 50") + equipment, () => {
    write_file("up.txt", "hung Pin: bar Front, position 25, circuit A\n")
    expect run_command("venue.txt out --from up.txt") == CommandResult {
      stdout: """
        24 of 24 spots lit from both sides, with 48 lamps.
        Circuit A: 7200 of 20000 W
        Work: 1 to take down, 48 to hang, 0 to re-aim, 0 to replug, 0 to leave.

        """,
    }
  })
}

test "with lamps for just 23 of a choir of 24, the last singer is the dark one" with scenarios {
  equipment = "lamp LED: beam 36, watts 150, count 46\ncircuit A: watts 20000"
  with_venue(choir(24, "from -25 -6, to 25 -6, height 10, positions 50") + equipment, () => {
    expect run_command("venue.txt out").stdout.starts_with(
      "23 of 24 spots lit from both sides, with 46 lamps.\nSinger 11/6: No light from either side"
    )
  })
}

test "a choir of 60 under 120 positions is all lit" with scenarios {
  set_time_limit(120s)
  equipment = "lamp LED: beam 36, watts 150, count 500\ncircuit A: watts 100000"
  with_venue(choir(60, "from -43 -10, to 43 -10, height 12, positions 120") + equipment, () => {
    expect run_command("venue.txt out") == CommandResult {
      stdout: "60 of 60 spots lit from both sides, with 120 lamps.\nCircuit A: 18000 of 100000 W\n",
    }
  })
}

test "with positions for 7 of a pageant's 8 spots, the last is the dark one" with scenarios {
  pageant = """
    units: feet
    stage: width 22, depth 24
    bar Front: from -11 -7, to 11 -7, height 10, positions 14
    lamp LED: beam 36, watts 150, count 100
    circuit A: watts 20000
    spot Pulpit: at 1 4
    spot Reader: at 7 8
    spot Cantor: at 5 8
    spot Mary: at 3 6
    spot Joseph: at 0 6
    spot Angel: at 2 8
    spot Shepherd: at -6 2
    spot Innkeeper: at -7 4
    """
  with_venue(pageant, () => {
    expect run_command("venue.txt out") == CommandResult {
      stdout: """
        7 of 8 spots lit from both sides, with 14 lamps.
        Innkeeper: No light from either side: the positions that would do are taken.
        Circuit A: 2100 of 20000 W

        """,
    }
  })
}
