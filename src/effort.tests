import ./rig_file { read_rig }
import ./venue_file { read_venue }

const chapel = """
  units: feet
  stage: width 30, depth 20
  bar Front: from -10 -10, to 10 -10, height 20, positions 2
  lamp Par: beam 20, watts 500, count 2
  lamp Pin: beam 5, watts 50
  circuit A: watts 500
  circuit B: watts 500
  """

const aimed_par = Choice { position: 0, lamp: 0, cost: 0, is_aimed: true }

fn baseline_of(rig: Str) -> Baseline {
  venue = read_venue(chapel)
  Baseline(venue, read_rig(rig, venue))
}

test "a light is a new lamp unless the baseline has its kind at its position" {
  baseline = baseline_of(each("", "hung Pin: bar Front, position 1, circuit A"))
  expect baseline.effort_of(aimed_par, 0) == new_lamp and baseline.home_circuit(aimed_par) is none
}

test "a lamp that's up saves a take-down, and is replugged only for another circuit" {
  baseline = baseline_of("hung Par: bar Front, position 1, circuit A")
  expect baseline.least_effort(aimed_par) == Effort { moves: -1 }
  expect baseline.effort_of(aimed_par, 1) == Effort { moves: -1, adjustments: 1 }
}

test "a lamp can't stay on a circuit whose watts a kept lamp needs" {
  baseline = baseline_of("""
    hung Par: bar Front, position 1, circuit A
    hung Pin: bar Front, position 2, circuit A, pan 0, tilt 8, kept
    """)
  expect baseline.home_circuit(aimed_par) is none
  expect baseline.least_effort(aimed_par) == Effort { moves: -1, adjustments: 1 }
}
