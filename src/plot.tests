import ./venue_file { read_venue }

// Positions 0 and 1 are on the left, and 2 and 3 on the right. The Flood reaches the screen.
const chapel = """
  units: feet
  stage: width 30, depth 20
  bar Front: from -15 -10, to 15 -10, height 20, positions 4
  bar Back: from -15 0, to 15 0, height 20, positions 2
  lamp Par: beam 20, watts 500, count 3
  lamp Flood: beam 100, watts 100
  lamp Pin: beam 2, watts 100
  circuit Small: watts 1000
  circuit Tight: watts 499
  circuit Back: watts 1000, bar Back
  screen Words: from -8 19, to 8 19, bottom 8, top 14
  spot Pulpit: at 0 2
  spot Altar: at 0 5
  """

const first = Fixture { position: 0, lamp: 0, lamp_number: 1, role: :light(0, :left, 0) }
const second = Fixture { position: 3, lamp: 0, lamp_number: 2, role: :light(0, :right, 0) }

fn plot_with_first() -> Plot {
  var plot = Plot(read_venue(chapel))
  expect plot.hang(first)
  plot
}

test "a spot is short until it has both sides" {
  var plot = plot_with_first()
  expect plot.short_spots() == [0, 1]
  expect plot.hang(second) and plot.short_spots() == [1]
}

test "a light that breaks any one rule is refused" {
  var plot = plot_with_first()
  expect not plot.hang(
    each(
      Fixture { ..second, lamp_number: 1 },  // That lamp is hung already.
      Fixture { ..second, lamp_number: 4 },  // There are only three.
      Fixture { ..second, position: 0, role: :light(1, :left, 0) },
      Fixture { ..second, position: 1 },  // It's on the left.
      Fixture { ..second, position: 6 },
      Fixture { ..second, role: :light(0, :right, 1) },  // It's one watt short.
      Fixture { ..second, role: :light(0, :right, 2) },  // It doesn't reach the bar.
      Fixture { ..second, lamp: 1, lamp_number: 1 },
      Fixture { ..second, lamp: 2, lamp_number: 1 },  // It's too narrow.
    )
  )
}

test "a circuit can be filled exactly, and no further" {
  var plot = plot_with_first()
  third = Fixture { position: 4, lamp: 0, lamp_number: 3, role: :light(1, :left, 0) }
  expect plot.hang(second) and plot.load(0) == 1000
  expect not plot.hang(third) and plot.hang(Fixture { ..third, role: :light(1, :left, 2) })
}

test "an idle lamp takes up a lamp and a place, but no power" {
  var plot = plot_with_first()
  idle = Fixture { position: 2, lamp: 0, lamp_number: 3, role: :idle(none) }
  expect plot.hang(idle) and plot.load(0) == 500 and plot.hung_count(0) == 2
  expect not plot.hang(
    each(Fixture { ..second, position: 2 }, Fixture { ..second, lamp_number: 3 })
  )

  spare = Fixture { ..idle, position: 1, lamp: 1, lamp_number: 1 }
  expect not plot.hang(
    each(
      Fixture { ..spare, position: 0 },
      Fixture { ..spare, position: 2 },
      Fixture { ..spare, lamp: 0 },
      Fixture { ..spare, lamp: 0, lamp_number: 3 },
      Fixture { ..spare, lamp_number: 2 },
    )
  )

  expect plot.hang(spare) and plot.hang(second)
}

// It points at the back wall, left of the screen.
const at_cross = Angles { pan: -2000, tilt: 800 }
const on_cross = Fixture { position: 1, lamp: 0, lamp_number: 3, role: :kept(0, at_cross) }

test "a kept lamp takes up a lamp, a place and its watts, and lights no spot" {
  var plot = plot_with_first()
  expect plot.hang(on_cross) and plot.load(0) == 1000 and plot.hung_count(0) == 2
  expect plot.short_spots() == [0, 1] and not plot.hang(second)

  third = Fixture { position: 4, lamp: 0, lamp_number: 2, role: :light(1, :left, 2) }
  expect not plot.hang(Fixture { ..third, lamp_number: 3 })
  expect not plot.hang(Fixture { position: 1, lamp: 2, lamp_number: 1, role: :idle(none) })
  expect not plot.hang(Fixture { ..on_cross, lamp: 2, lamp_number: 1, role: :kept(1, at_cross) })
  expect plot.hang(third)
}

test "a kept lamp that breaks any one rule is refused" {
  var plot = plot_with_first()
  expect not plot.hang(
    each(
      Fixture { ..on_cross, lamp_number: 1 },
      Fixture { ..on_cross, lamp_number: 4 },
      Fixture { ..on_cross, position: 0 },
      Fixture { ..on_cross, role: :kept(1, at_cross) },  // It's one watt short.
      Fixture { ..on_cross, role: :kept(2, at_cross) },  // It doesn't reach the bar.
      Fixture { ..on_cross, role: :kept(3, at_cross) },
      // It grazes the screen.
      Fixture { ..on_cross, role: :kept(0, Angles { pan: 0, tilt: 800 }) },
    )
  )
}
