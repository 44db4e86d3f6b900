// For the tests that run the real main on a simulated machine.
import server/scenarios
import ./main

pub fn with_venue(text: Str, scene: fn()) {
  scenarios.run(main.main, autostart: false, files: [("venue.txt", text)], scene)
}

pub const chapel = """
  units: feet
  stage: width 30, depth 20
  bar Front: from -10 -10, to 10 -10, height 20, positions 2
  lamp Par: beam 20, watts 500, count 4
  circuit A: watts 1800
  spot Pulpit: at 0 0
  spot Altar: at 0 2
  """

// The start of a venue, which has no equipment or spots yet.
pub const room = """
  units: feet
  stage: width 30, depth 20
  bar Front: from -15 -10, to 15 -10, height 18, positions 7

  """
