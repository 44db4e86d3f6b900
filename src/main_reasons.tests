// The reasons that whole runs print for short spots. The rest are in shortfall.tests.
import server/scenarios { CommandResult, run_command }
import ./commands { room, with_venue }

test "lamps that have gone back aren't said to be too narrow" with scenarios {
  venue = """
    lamp Profile: beam 26, watts 575, count 0
    lamp Pin: beam 5, watts 50, count 2
    circuit A: watts 2400
    spot Pulpit: at 0 0
    spot Choir: at 0 8, width 20
    """
  with_venue(room + venue, () => {
    expect run_command("venue.txt out") == CommandResult {
      stdout: """
        0 of 2 spots lit from both sides, with 0 lamps.
        Pulpit: No light from either side: the lamps that are wide enough have a count of 0.
        Choir: No light from either side: no lamp is wide enough to cover it.
        Circuit A: 0 of 2400 W

        """,
    }
  })
}

test "a venue with no lamps is told so" with scenarios {
  with_venue(room + "circuit A: watts 2400\nspot Pulpit: at 0 0", () => {
    expect run_command("venue.txt out") == CommandResult {
      stdout: """
        0 of 1 spot lit from both sides, with 0 lamps.
        Pulpit: No light from either side: the venue lists no lamps.
        Circuit A: 0 of 2400 W

        """,
    }
  })
}

test "a screen in the way and a spot out of reach each get their own reason" with scenarios {
  venue = """
    units: meters
    stage: width 10, depth 6
    bar Front: from -3 -3, to 3 -3, height 5.5, positions 2
    lamp Par: beam 20, watts 500, count 4
    circuit A: watts 2300
    screen Words: from 1.5 1, to 4 1, bottom 0, top 2
    spot Pulpit: at 0 0
    spot Font: at 0 -5
    """
  with_venue(venue, () => {
    expect run_command("venue.txt out") == CommandResult {
      stdout: """
        0 of 2 spots lit from both sides, with 1 lamp.
        Pulpit: No light from the left: every beam that covers it would hit Words.
        Font: No light from either side: no hanging position is at a good angle.
        Circuit A: 500 of 2300 W

        """,
    }
  })
}

test "the first spot goes dark if its watts light two others, and is told why" with scenarios {
  venue = """
    lamp Wide: beam 50, watts 600, count 2
    lamp Snug: beam 15, watts 300, count 4
    circuit A: watts 1200
    spot Choir: at 0 2, width 14
    spot Pulpit: at 0 0
    spot Reader: at -6 4
    """
  with_venue(room + venue, () => {
    expect run_command("venue.txt out") == CommandResult {
      stdout: """
        2 of 3 spots lit from both sides, with 4 lamps.
        Choir: No light from either side: the circuits are too full.
        Circuit A: 1200 of 1200 W

        """,
    }
  })
}
