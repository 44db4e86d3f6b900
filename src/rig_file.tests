import ./rig { Angles, Hung, bare_rig }
import ./venue_file { read_venue }

const chapel = """
  units: feet
  stage: width 30, depth 20
  bar Front pipe: from -15 -10, to 15 -10, height 18, positions 3
  bar Back: from -15 0, to 15 0, height 18, positions 2
  lamp Profile 26: beam 26, watts 575, count 2
  lamp Pin: beam 5, watts 50
  circuit A: watts 2400
  circuit B: watts 100, bar Back

  """

const some_lamps: Rig = [
  Hung { lamp: 0, circuit: 0, angles: Angles { pan: -4327, tilt: 4100 } },
  none,
  Hung { lamp: 1, angles: Angles { pan: 0, tilt: -5 }, is_bolted: true },
  none,
  Hung { lamp: 0, circuit: 1 },
]

test "each lamp has a line, which leaves out what the lamp lacks" {
  venue = read_venue(chapel)
  expect write_rig(venue, bare_rig(venue)) == ""
  expect write_rig(venue, some_lamps) == """
    hung Profile 26: bar Front pipe, position 1, circuit A, pan -43.27, tilt 41.00
    hung Pin: bar Front pipe, position 3, pan 0.00, tilt -0.05, bolted
    hung Profile 26: bar Back, position 2, circuit B

    """
}
