// The reasons that whole runs print for short spots. The rest are in shortfall.tests.
import server/scenarios { CommandResult, run_command }
import ./commands { room, with_venue }

test "lamps that have gone back aren't said to be too narrow" with scenarios {
  venue = """
    lamp Profile: beam 26, watts 575, count 0
    lamp Pin: beam 5, watts 50, count 2
    circuit A: watts 2400
    spot Pulpit: at 0 0
    spot Choir: at 0 8, width 20
    """
  with_venue(room + venue, () => {
    expect run_command("venue.txt out") == CommandResult {
      stdout: """
        0 of 2 spots lit from both sides, with 0 lamps.
        Pulpit: No light from either side: the lamps that are wide enough have a count of 0.
        Choir: No light from either side: no lamp is wide enough to cover it.
        Circuit A: 0 of 2400 W

        """,
    }
  })
}

test "a venue with no lamps is told so" with scenarios {
  with_venue(room + "circuit A: watts 2400\nspot Pulpit: at 0 0", () => {
    expect run_command("venue.txt out") == CommandResult {
      stdout: """
        0 of 1 spot lit from both sides, with 0 lamps.
        Pulpit: No light from either side: the venue lists no lamps.
        Circuit A: 0 of 2400 W

        """,
    }
  })
}
