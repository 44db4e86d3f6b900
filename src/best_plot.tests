// A slow, plain model of which plot is best. It asks a Plot which lights are allowed alone, tries
// every set of them, and shares nothing with the search or the cards.
import ./lights { Light }
import ./optics { Cone, cone_of }
import ./rig { Hung, Rig }
import ./samples
import ./venue { Side, Venue }

// The spots that go without both sides, and then those that go without any. Of two such lists the
// shorter is better, or else the one that spares the first spot where they differ.
pub type Coverage = (Int, List<Int>, Int, List<Int>)

// Light comes first, then the fewest take-downs plus hangs, and then the fewest re-aims plus
// replugs. Higher is better.
pub type Merit = (Coverage, Int, Int)

// `sides` says how many sides each spot has lit.
pub fn coverage_of(sides: [Int]) -> Coverage {
  spots = List.filled_by(sides.size, spot => spot)
  short = spots.filter(spot => sides[spot] < 2)
  dark = spots.filter(spot => sides[spot] == 0)
  (-short.size, short, -dark.size, dark)
}

pub fn coverage(venue: Venue, lights: [Light]) -> Coverage {
  coverage_of(List.filled_by(venue.spots.size, spot => lights.count(light => light.spot == spot)))
}

pub fn merit(venue: Venue, rig: Rig, lights: [Light]) -> Merit {
  var moves = 0, adjustments = 0
  for position, place in rig {
    if place?.is_kept == true { continue }

    light = lights.first_where(each => each.position == position)
    if place is some(hung) and light is some(wanted) and wanted.lamp == hung.lamp {
      if not points_at_face(hung, cone_of(venue, wanted)) { adjustments += 1 }
      if hung.circuit != wanted.circuit { adjustments += 1 }
    } else if place is some(hung) and hung.is_bolted {
      if hung.circuit is not none { adjustments += 1 }
    } else {
      if place is not none { moves += 1 }
      if light is not none { moves += 1 }
    }
  }

  (coverage(venue, lights), -moves, -adjustments)
}

fn points_at_face(hung: Hung, cone: Cone) -> Bool {
  angles = hung.angles else return false
  toward = (cone.face - cone.lamp).normalize_or_zero()
  pan = (toward.x / toward.xy().length()).asin().to_degrees()
  tilt = (-toward.z).asin().to_degrees()
  (F64(angles.pan) - 100.0 * pan).abs() < 1.001 and (F64(angles.tilt) - 100.0 * tilt).abs() < 1.001
}

// The best of all the plots that allow for the bolted and kept lamps.
pub fn best_merit(venue: Venue, rig: Rig) -> Merit {
  var allowed = List<List<Light>>()
  for spot in 0..venue.spots.size {
    for side in Side.all { allowed.push(samples.allowed_alone(venue, spot, side)) }
  }

  var hung = List<Light>(), best = merit(venue, rig, [])
  try_all(venue, rig, allowed, edit hung, edit best)
  best
}

fn try_all(venue: Venue, rig: Rig, rest: [List<Light>], edit hung: List<Light>, edit best: Merit) {
  if rest.is_empty() {
    best = max(best, merit(venue, rig, hung))
    return
  }

  for light in rest[0] {
    if hung.any(other => other.position == light.position) { continue }

    hung.push(light)
    if last_fits(venue, rig, hung) { try_all(venue, rig, rest[1..], edit hung, edit best) }
    _ = hung.pop()
  }

  try_all(venue, rig, rest[1..], edit hung, edit best)
}

fn last_fits(venue: Venue, rig: Rig, lights: [Light]) -> Bool {
  last = lights[lights.size - 1]
  if rig[last.position] is some(hung) and hung.is_bolted and hung.lamp != last.lamp { return false }

  if rig[last.position]?.is_kept == true { return false }

  fixed = rig.count(place => {
    place is some(hung) and (hung.is_bolted or hung.is_kept) and hung.lamp == last.lamp
  })

  others = lights.count(light => light.lamp == last.lamp and rig[light.position]?.is_bolted != true)
  load = lights.sum(light => if light.circuit == last.circuit {
    venue.lamps[light.lamp].watts
  } else {
    0
  })

  kept_load = rig.sum(
    place => if place is some(hung) and hung.is_kept and hung.circuit == last.circuit {
      venue.lamps[hung.lamp].watts
    } else {
      0
    }
  )

  fixed + others <= venue.lamps[last.lamp].count
    and load + kept_load <= venue.circuits[last.circuit].watts
}
