import random
import ./best_plot { best_merit, coverage, merit }
import ./lights { lights_of }
import ./optics { cone_along }
import ./plot { Fixture, Plot }
import ./rig { Rig, bare_rig }
import ./rig_file { read_rig, write_rig }
import ./samples
import ./search { plan, rehang }
import ./shortfall { shortfalls }
import ./summary { work_line }
import ./venue { Venue }
import ./venue_file { read_venue }
import ./work { Work }

const room = """
  units: feet
  stage: width 30, depth 20
  bar Front: from -15 -10, to 15 -10, height 18, positions 7

  """

fn rehung(venue_text: Str, rig_text: Str) -> Plot {
  venue = read_venue(room + venue_text)
  rehang(venue, read_rig(rig_text, venue))
}

fn idle_in(plot: Plot) -> List<Fixture> { plot.fixtures.filter(each => each.role is :idle(_)) }

test "from bare bars, a rehang gives the plain run's plot" (seed: u32) {
  venue = samples.cramped(seed)
  expect lights_of(rehang(venue, read_rig("", venue))) == lights_of(plan(venue))
}

test "a bolted lamp is used where it is, or else is idle there" {
  plot = rehung(
    """
      lamp Profile: beam 26, watts 575, count 2
      circuit A: watts 2400
      spot Pulpit: at 0 0
      """,
    """
      hung Profile: bar Front, position 4, circuit A, bolted
      hung Profile: bar Front, position 5, bolted
      """,
  )
  expect idle_in(plot).map(idle => (idle.position, idle.lamp_number)) == [(3, 1)]
  expect lights_of(plot).map(light => (light.position, light.lamp_number)) == [(4, 2)]
  expect shortfalls(plot)[0].reasons
    == ["No light from the left: the lamps that would do are in use."]
}

test "every bolted lamp stays, and only those can be idle" (seed: u32) {
  var rng = random.new(seed)
  venue = samples.cramped(seed)
  rig = samples.any_rig(venue, edit rng, bolt_chance: 0.5)
  plot = rehang(venue, rig)
  for position, place in rig {
    idle = idle_in(plot).filter(each => each.position == position)
    if place is some(hung) and hung.is_bolted {
      lights = lights_of(plot).filter(light => light.position == position)
      expect lights.map(light => light.lamp) + idle.map(each => each.lamp) == [hung.lamp]
      expect idle.all(each => each.role == :idle(hung.angles))
    } else {
      expect idle == []
    }
  }
}

// The search doesn't promise the best plot for every venue, so the seeds are fixed.
test "small venues get the most light and then the least work that there is" {
  set_time_limit(120s)
  for seed in 0..300 {
    var rng = random.new(seed + 1_000_000)
    venue = samples.cramped(seed)
    rig = samples.any_rig(venue, edit rng, bolt_chance: 0.3 * F64(seed % 2))
    expect (seed, merit(venue, rig, lights_of(rehang(venue, rig))))
      == (seed, best_merit(venue, rig))
  }
}

test "small venues with kept lamps get the most light and then the least work that there is" {
  set_time_limit(120s)
  for seed in 0..300 {
    var rng = random.new(seed + 2_000_000)
    venue = samples.cramped(seed)
    rig = samples.any_rig_with_kept(venue, edit rng)
    expect (seed, merit(venue, rig, lights_of(rehang(venue, rig))))
      == (seed, best_merit(venue, rig))
  }
}

// In a third of these, everyone stands in one of two places, so a lamp's aim doesn't say whose it
// is.
fn any_venue(seed: u32, edit rng: random.Rng) -> Venue {
  var venue = if seed % 2 == 0 { samples.cramped(seed) } else { samples.irregular(edit rng) }
  if seed % 3 == 0 {
    for index in 1..venue.spots.size { venue.spots[index].face = venue.spots[rng.below(2)].face }
  }

  venue
}

test "with nothing bolted, a rehang lights as much as a plain run" (seed: u32) {
  var rng = random.new(seed)
  venue = any_venue(seed, edit rng)
  rig = samples.any_rig(venue, edit rng, bolt_chance: 0.0)
  expect coverage(venue, lights_of(rehang(venue, rig))) >= coverage(venue, lights_of(plan(venue)))
}

test "an unchanged venue's own rig needs no work" (seed: u32) {
  var rng = random.new(seed)
  venue = any_venue(seed, edit rng)
  first = if rng.chance(0.3) { bare_rig(venue) } else { samples.any_rig(venue, edit rng) }
  check_own_rig(venue, first)
}

test "a kept lamp is left as it was, lights no spot, and is kept again next time" (seed: u32) {
  var rng = random.new(seed)
  venue = any_venue(seed, edit rng)
  rig = samples.any_rig_with_kept(venue, edit rng)
  plot = rehang(venue, rig)
  work = Work(rig, plot)
  for position, place in rig {
    if place?.is_kept != true { continue }
    expect work.jobs(position) == [:leave] and work.after[position] == place
    expect lights_of(plot).all(light => light.position != position)
  }

  expect plot.fixtures.count(fixture => fixture.role is :kept(_, _))
    == rig.count(place => place?.is_kept == true)
  check_own_rig(venue, rig)
}

// These lamps are marked with no regard for the rules, so many of the rigs are refused.
test "whatever is marked kept, a rig that's accepted leaves the screens dark and the fuses whole" (
  seed: u32,
) {
  var rng = random.new(seed)
  venue = any_venue(seed, edit rng)
  var marked = samples.any_rig(venue, edit rng)
  for edit place in marked {
    if edit place is some(hung) {
      hung.is_kept = hung.angles is not none and hung.circuit is not none and rng.chance(0.3)
    }
  }

  rig = read_rig(write_rig(venue, marked), venue) catch _ { return }
  var loads = List.filled(venue.circuits.size, 0)
  for position, place in Work(rig, rehang(venue, rig)).after {
    hung = place else continue
    (some(circuit), some(angles)) = (hung.circuit, hung.angles) else continue
    lamp = venue.lamps[hung.lamp]
    loads[circuit] += lamp.watts
    expect loads[circuit] <= venue.circuits[circuit].watts
    if not hung.is_kept { continue }

    cone = cone_along(venue.positions[position].at, angles, lamp.beam)
    expect venue.screens.all(screen => cone.degrees_from_screen(screen) > 0.0)
  }
}

fn check_own_rig(venue: Venue, first: Rig) {
  own = Work(first, rehang(venue, first)).after
  expect Work(own, rehang(venue, own)).after == own
}

// A venue that's too large to settle by luck, and short of power. Some people share a place.
fn crowded(edit rng: random.Rng) -> Venue {
  var text = "units: feet\nstage: width 120, depth 60\n"
  for bar in 0..4 {
    text += "bar {bar}: from -70 {15 * bar - 30}, to 70 {15 * bar - 30}, height 30, positions 20\n"
    text += "lamp {bar}: beam {8 + 8 * bar}, watts {150 + 200 * bar}, count 16\n"
  }

  for circuit in 0..8 {
    text += "circuit {circuit}: watts 1500, bar {circuit % 4}, bar {(circuit + 1) % 4}\n"
  }

  places = List.filled_by(20, _ => "{rng.between(-55, 55)} {rng.between(0, 40)}")
  for spot in 0..30 {
    text += "spot {spot}: at {places[rng.below(20)]}, width {[3, 3, 8, 14][rng.below(4)]}\n"
  }

  read_venue(text)
}

// For these seeds, the rounds alone don't find their way back to the rig.
test "a crowded venue's own rig needs no work" {
  set_time_limit(120s)
  seed = each(37, 87, 206)
  var rng = random.new(seed)
  venue = crowded(edit rng)
  check_own_rig(venue, samples.any_rig(venue, edit rng, bolt_chance: 0.5))
}

test "between plots that take the same work, the one that looks best wins" {
  venue = """
    lamp Wide: beam 40, watts 100, count 2
    lamp Snug: beam 12, watts 500, count 2
    circuit A: watts 2000
    spot Pulpit: at 0 0
    """
  rig = """
    hung Wide: bar Front, position 2, circuit A
    hung Wide: bar Front, position 3, circuit A
    """
  expect lights_of(rehung(venue, rig)).map(light => (light.position, light.lamp))
    == [(1, 0), (5, 1)]
}

test "moving one person a foot re-aims two lamps, and touches no others" {
  before = samples.christmas()
  venue = read_venue(samples.christmas_text().replace("at -9 4", "at -8 4"))
  rig = Work(bare_rig(before), plan(before)).after
  expect work_line(Work(rig, rehang(venue, rig)))
    == "Work: 0 to take down, 0 to hang, 2 to re-aim, 0 to replug, 12 to leave.\n"
}
