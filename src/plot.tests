import ./venue_file { read_venue }

// Positions 0 and 1 are on the left, and 2 and 3 on the right. The Flood reaches the screen.
const chapel = """
  units: feet
  stage: width 30, depth 20
  bar Front: from -15 -10, to 15 -10, height 20, positions 4
  bar Back: from -15 0, to 15 0, height 20, positions 2
  lamp Par: beam 20, watts 500, count 3
  lamp Flood: beam 100, watts 100
  lamp Pin: beam 2, watts 100
  circuit Small: watts 1000
  circuit Tight: watts 499
  circuit Back: watts 1000, bar Back
  screen Words: from -8 19, to 8 19, bottom 8, top 14
  spot Pulpit: at 0 2
  spot Altar: at 0 5
  """

const first = Light { spot: 0, side: :left, position: 0, lamp: 0, lamp_number: 1, circuit: 0 }
const second = Light { spot: 0, side: :right, position: 3, lamp: 0, lamp_number: 2, circuit: 0 }

fn plot_with_first() -> Plot {
  var plot = Plot(read_venue(chapel))
  expect plot.hang(first)
  plot
}

test "a spot is short until it has both sides" {
  var plot = plot_with_first()
  expect plot.short_spots() == [0, 1]
  expect plot.hang(second) and plot.short_spots() == [1]
}

test "a light that breaks any one rule is refused" {
  var plot = plot_with_first()
  expect not plot.hang(
    each(
      Light { ..second, lamp_number: 1 },  // That lamp is hung already.
      Light { ..second, lamp_number: 4 },  // There are only three.
      Light { ..second, spot: 1, side: :left, position: 0 },
      Light { ..second, position: 1 },  // It's on the left.
      Light { ..second, position: 6 },
      Light { ..second, circuit: 1 },  // It's one watt short.
      Light { ..second, circuit: 2 },  // It doesn't reach the bar.
      Light { ..second, lamp: 1, lamp_number: 1 },
      Light { ..second, lamp: 2, lamp_number: 1 },  // It's too narrow.
    )
  )
}

test "a circuit can be filled exactly, and no further" {
  var plot = plot_with_first()
  third = Light { spot: 1, side: :left, position: 4, lamp: 0, lamp_number: 3, circuit: 0 }
  expect plot.hang(second) and plot.load(0) == 1000
  expect not plot.hang(third) and plot.hang(Light { ..third, circuit: 2 })
}

test "an idle lamp takes up a lamp and a place, but no power" {
  var plot = plot_with_first()
  idle = Idle { position: 2, lamp: 0, lamp_number: 3, angles: none }
  expect plot.leave_idle(idle) and plot.load(0) == 500 and plot.hung_count(0) == 2
  expect not plot.hang(each(Light { ..second, position: 2 }, Light { ..second, lamp_number: 3 }))

  spare = Idle { ..idle, position: 1, lamp: 1, lamp_number: 1 }
  expect not plot.leave_idle(
    each(
      Idle { ..spare, position: 0 },
      Idle { ..spare, position: 2 },
      Idle { ..spare, lamp: 0 },
      Idle { ..spare, lamp: 0, lamp_number: 3 },
      Idle { ..spare, lamp_number: 2 },
    )
  )

  expect plot.leave_idle(spare) and plot.hang(second)
}

// It points at the back wall, left of the screen.
const on_cross = Kept {
  position: 1,
  lamp: 0,
  lamp_number: 3,
  circuit: 0,
  angles: Angles { pan: -2000, tilt: 800 },
}

test "a kept lamp takes up a lamp, a place and its watts, and lights no spot" {
  var plot = plot_with_first()
  expect plot.keep(on_cross) and plot.load(0) == 1000 and plot.hung_count(0) == 2
  expect plot.short_spots() == [0, 1] and not plot.hang(second)

  third = Light { spot: 1, side: :left, position: 4, lamp: 0, lamp_number: 2, circuit: 2 }
  expect not plot.hang(Light { ..third, lamp_number: 3 })
  expect not plot.leave_idle(Idle { position: 1, lamp: 2, lamp_number: 1, angles: none })
  expect not plot.keep(Kept { ..on_cross, lamp: 2, lamp_number: 1, circuit: 1 })
  expect plot.hang(third)
}

test "a kept lamp that breaks any one rule is refused" {
  var plot = plot_with_first()
  expect not plot.keep(
    each(
      Kept { ..on_cross, lamp_number: 1 },
      Kept { ..on_cross, lamp_number: 4 },
      Kept { ..on_cross, position: 0 },
      Kept { ..on_cross, circuit: 1 },  // It's one watt short.
      Kept { ..on_cross, circuit: 2 },  // It doesn't reach the bar.
      Kept { ..on_cross, circuit: 3 },
      Kept { ..on_cross, angles: Angles { pan: 0, tilt: 800 } },  // Its edge is on the screen.
    )
  )
}
