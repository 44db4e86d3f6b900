import random
import ./best_plot { best_merit, coverage, coverage_of }
import ./lights { lights_of }
import ./optics { cone_of }
import ./samples
import ./venue_file { read_venue }

// The search doesn't promise the best plot for every venue, so the seeds are fixed. The last few
// need two spots to change at once.
test "small venues get the best coverage that there is" {
  set_time_limit(120s)
  for seed in List.filled_by(200, seed => seed) + [211, 1175, 1317, 1358] {
    venue = samples.cramped(seed)
    (best_coverage, _, _) = best_merit(venue, bare_rig(venue))
    expect (seed, coverage(venue, lights_of(plan(venue)))) == (seed, best_coverage)
  }
}

// Each of five spots needs lamps of 100, 200 or 300 W, and only the power runs out.
test "whatever each spot needs, those listed first win between plots that light as much" {
  set_time_limit(120s)
  ways = List.filled_by(243, way => List.filled_by(5, spot => way / (3).pow(spot) % 3))
  for sizes in ways {
    var text = """
      units: feet
      stage: width 30, depth 20
      bar Left: from -16 -15, to -14 -15, height 25, positions 5
      bar Right: from 16 -15, to 14 -15, height 25, positions 5
      lamp Narrow: beam 10, watts 100, count 10
      lamp Medium: beam 30, watts 200, count 10
      lamp Wide: beam 55, watts 300, count 10
      circuit A: watts 900

      """
    for spot, size in sizes { text += "spot {spot}: at 0 0, width {[3, 12, 24][size]}\n" }

    affordable = ways.filter(sides => {
      List.filled_by(5, spot => sides[spot] * 100 * (sizes[spot] + 1)).sum() <= 900
    })

    venue = read_venue(text)
    expect (sizes, affordable.map(coverage_of).max())
      == (sizes, some(coverage(venue, lights_of(plan(venue)))))
  }
}

test "the same venue gives the same plot" {
  expect lights_of(plan(samples.christmas())) == lights_of(plan(samples.christmas()))
}

test "a venue with nothing to hang, or nobody to light, gives an empty plot" {
  venue = read_venue("units: feet\nstage: width 9, depth 9\n" + each("", "spot A: at 0 0"))
  expect lights_of(plan(venue)) == []
}

test "with plenty of everything, each side gets its best-looking choice" {
  plot = plan(read_venue("""
    units: feet
    stage: width 30, depth 20
    bar Front: from -20 -10, to 20 -10, height 18, positions 9
    lamp Wide: beam 40, watts 100, count 2
    lamp Snug: beam 12, watts 500, count 2
    circuit A: watts 1000
    spot Pulpit: at 0 0
    """))
  expect lights_of(plot).map(light => (light.position, light.lamp)) == [(2, 1), (6, 1)]
}

// There are 60 sides, 60 positions and 60 lamps, and a circuit fits 700 + 200 + 100 or 600 + 400,
// so every watt is needed too.
test "a large venue is fully lit when there's nothing to spare" {
  var text = "units: feet\nstage: width 80, depth 40\n"
  for row in 0..5 {
    text += "bar {row}: from -33 {8 * row - 8}, to 33 {8 * row - 8}, height 18, positions 12\n"
    for seat in 0..6 { text += "spot {row}-{seat}: at {12 * seat - 30} {8 * row}\n" }
  }

  for watts in [100, 200, 400, 600, 700] {
    text += "lamp {watts}: beam 20, watts {watts}, count 12\n"
  }

  for circuit in 0..24 { text += "circuit {circuit}: watts 1000\n" }
  expect plan(read_venue(text)).short_spots() == []
}

// The claims stop at the whole-number cones. This goes by the lamps' own degrees.
test "in any room, the search's beams cover their faces and miss the screens" (seed: u32) {
  var rng = random.new(seed)
  venue = samples.irregular(edit rng)
  lights = lights_of(plan(venue))
  for index, light in lights {
    cone = cone_of(venue, light)
    expect cone.width_at_face() >= F64(venue.spots[light.spot].width) / 1000.0
    expect venue.screens.all(screen => cone.degrees_from_screen(screen) > 0.0)

    // A side gets one lamp, and each kind is numbered along the bars.
    expect not lights[..index].any(other => other.spot == light.spot and other.side == light.side)
    expect light.lamp_number
      == lights.count(other => other.lamp == light.lamp and other.position <= light.position)
  }
}

// There's power for the Choir and the Pulpit, or for two of the three between them.
test "the first spot isn't left dark so that the second and third can be lit" {
  plot = plan(read_venue("""
    units: feet
    stage: width 60, depth 20
    bar Front: from -20 -10, to 20 -10, height 20, positions 8
    lamp Wide: beam 40, watts 600, count 2
    lamp Medium: beam 25, watts 400, count 4
    lamp Narrow: beam 12, watts 200, count 2
    circuit A: watts 1600
    spot Choir: at 0 2, width 14
    spot Piano: at -3 2, width 8
    spot Drums: at 3 2, width 8
    spot Band: at 0 4, width 8
    spot Pulpit: at 0 0
    """))
  expect plot.short_spots() == [1, 2, 3]
}

test "the only lamp goes to the first spot, though it would look better on the second" {
  plot = plan(read_venue("""
    units: feet
    stage: width 30, depth 20
    bar Front: from -10 -10, to 10 -10, height 20, positions 2
    lamp Par: beam 20, watts 500
    circuit A: watts 1800
    spot Pulpit: at 0 12
    spot Altar: at 0 0
    """))
  expect lights_of(plot).map(light => light.spot) == [0]
}
