// Venues for the tests of several modules.
import random
import ./lights { Light, lights_of }
import ./optics { cone_along }
import ./plot { Fixture, Plot }
import ./beam { Aim }
import ./rig_file { read_rig }
import ./search { rehang }
import ./rig { Angles, Hung, Rig, angles_of, bare_rig, fixed_count }
import ./venue { Side, Venue }
import ./venue_file { read_venue }

const christmas_file: [u8] = embed "../examples/christmas.txt"
const easter_file: [u8] = embed "../examples/easter.txt"

pub fn christmas_text() -> Text { christmas_file.utf8_lossy() }

pub fn christmas() -> Venue { read_venue(christmas_text()) }

pub fn easter() -> Venue { read_venue(easter_file.utf8_lossy()) }

// A small venue that's usually short of positions, lamps or power.
pub fn cramped(seed: i128) -> Venue {
  var rng = random.new(seed)
  var text = "units: feet\nstage: width 30, depth 20\n"
  for bar in 0..2 {
    y = -10 + 8 * bar
    text += "bar {bar}: from -14 {y}, to 14 {y}, height 18, positions {rng.between(2, 4)}\n"
  }

  for lamp in 0..rng.between(1, 3) {
    text += "lamp {lamp}: beam {rng.between(8, 40)}, watts {100 * rng.between(1, 6)}"
    text += ", count {rng.between(1, 4)}\n"
  }

  for circuit in 0..rng.between(1, 3) {
    reach = if rng.chance(0.4) { ", bar {rng.below(2)}" } else { "" }
    text += "circuit {circuit}: watts {100 * rng.between(3, 14)}{reach}\n"
  }

  x = rng.between(-15, 8)
  text += "screen Words: from {x} 15, to {x + 7} 17, bottom {rng.between(0, 6)}, top 12\n"
  for spot in 0..rng.between(1, 4) {
    text += "spot Spot {spot}: at {rng.between(-10, 10)} {rng.between(0, 10)}"
    text += ", width {rng.between(2, 6)}\n"
  }

  read_venue(text)
}

// A venue in either unit, with bars and screens at any angle, and some spots off the stage.
pub fn irregular(edit rng: random.Rng) -> Venue {
  var text = "units: {if rng.chance(0.5) { "feet" } else { "meters" }}\n"
  text += "stage: width {rng.between(20, 50)}, depth {rng.between(12, 25)}\n"
  for bar in 0..rng.between(2, 4) {
    from = any_place(edit rng, -15, 8)
    var to = any_place(edit rng, -15, 8)
    while to == from { to = any_place(edit rng, -15, 8) }  // The reader refuses such a bar.

    text += "bar Bar {bar}: from {from}, to {to}"
    text += ", height {16 + 2 * bar}.25, positions {rng.between(1, 8)}\n"
  }

  for lamp in 0..3 {
    text += "lamp Lamp {lamp}: beam {F64(rng.between(80, 200 + 300 * lamp)) / 10.0}"
    text += ", watts {rng.between(100, 700)}, count {rng.between(2, 5)}\n"
  }

  for circuit in 0..3 {
    text += "circuit Circuit {circuit}: watts {rng.between(900, 2400)}\n"
  }

  for screen in 0..rng.between(0, 3) {
    text += "screen Screen {screen}: from {any_place(edit rng, 14, 18)}"
    text += ", to {any_place(edit rng, 19, 24)}"
    text += ", bottom {rng.between(2, 9)}, top {rng.between(10, 20)}\n"
  }

  for spot in 0..rng.between(3, 6) {
    text += "spot Spot {spot}: at {any_place(edit rng, -3, 13)}"
    text += ", face {rng.between(3, 7)}.5, width {rng.between(2, 6)}\n"
  }

  read_venue(text)
}

fn any_place(edit rng: random.Rng, front: Int, back: Int) -> Text {
  "{F64(rng.between(-1800, 1800)) / 100.0} {F64(rng.between(100 * front, 100 * back)) / 100.0}"
}

// Lights that are hung at random in an irregular venue. Unlike the search's, they're in no order,
// and often graze a screen or the stage's edge.
pub fn any_plot(seed: i128) -> Plot {
  var rng = random.new(seed)
  venue = irregular(edit rng)
  var plot = Plot(venue)
  for _ in 0..500 {
    light = Light {
      spot: rng.below(venue.spots.size),
      side: Side.all[rng.below(2)],
      position: rng.below(venue.positions.size),
      lamp: rng.below(venue.lamps.size),
      lamp_number: rng.between(1, 5),
      circuit: rng.below(venue.circuits.size),
    }

    if not plot.is_lit(light.spot, light.side) { _ = plot.hang(light.fixture()) }
  }

  plot
}

test "most random plots have several lights, and both lit and short spots" {
  plots = List.filled_by(40, seed => any_plot(seed))
  expect plots.count(plot => lights_of(plot).size >= 4) >= 25
  expect plots.count(plot => 0 < plot.short_spots().size < plot.venue.spots.size) >= 20
}

test "a room whose bar first comes out with no length is still a venue" {
  expect any_plot(65377).venue.bars.all(bar => bar.from != bar.to)
}

// Lamps that are hung with no regard for the rules. Many point at a face, and some are bolted.
pub fn any_rig(venue: Venue, edit rng: random.Rng, bolt_chance: F64 = 0.25) -> Rig {
  var rig = bare_rig(venue)
  for index, position in venue.positions {
    if rng.chance(0.35) { continue }

    var hung = Hung { lamp: rng.below(venue.lamps.size) }
    if rng.chance(0.8) { hung.circuit = rng.below(venue.circuits.size) }
    if rng.chance(0.7) {
      face = venue.spots[rng.below(venue.spots.size)].face
      hung.angles = angles_of(Aim { from: position.at, to: face })
    } else if rng.chance(0.5) {
      hung.angles = Angles { pan: rng.between(-18_000, 18_000), tilt: rng.between(-9000, 9000) }
    }

    hung.is_bolted =
      rng.chance(bolt_chance) and fixed_count(rig, hung.lamp) < venue.lamps[hung.lamp].count
    rig[index] = hung
  }

  rig
}

// Like `any_rig`, but some of the lamps that could be kept are.
pub fn any_rig_with_kept(venue: Venue, edit rng: random.Rng) -> Rig {
  var rig = any_rig(venue, edit rng, bolt_chance: 0.15)
  var watts_left = venue.circuits.map(circuit => Int(circuit.watts))
  for index, position in venue.positions {
    hung = rig[index] else continue
    (some(circuit), some(angles)) = (hung.circuit, hung.angles) else continue
    lamp = venue.lamps[hung.lamp]
    cone = cone_along(position.at, angles, lamp.beam)
    could_be_kept = (hung.is_bolted or fixed_count(rig, hung.lamp) < lamp.count)
      and venue.circuits[circuit].bars.has(position.bar)
      and lamp.watts <= watts_left[circuit]
      and venue.screens.all(screen => cone.degrees_from_screen(screen) > 0.01)
    if not (could_be_kept and rng.chance(0.6)) { continue }

    rig[index] = Hung { ..hung, is_kept: true }
    watts_left[circuit] -= lamp.watts
  }

  rig
}

test "most rigs from any_rig_with_kept have a kept lamp, and some have one that's bolted too" {
  var rng = random.new(1)
  rigs = List.filled_by(100, seed => any_rig_with_kept(cramped(seed), edit rng))
  expect rigs.count(rig => rig.any(place => place?.is_kept == true)) >= 50
  expect rigs.count(
    rig => rig.any(place => place is some(hung) and hung.is_kept and hung.is_bolted)
  ) >= 10
}

// Two Pins are idle, of which one has an unknown aim, and two Pars light the Pulpit.
pub fn with_idle_lamps(spare_watts: Int = 0) -> Plot {
  venue = read_venue("""
    units: feet
    stage: width 30, depth 20
    bar Front: from -15 -10, to 15 -10, height 18, positions 7
    lamp Par: beam 20, watts 500, count 2
    lamp Pin: beam 2, watts 50, count 3
    circuit A: watts {1000 + spare_watts}
    spot Pulpit: at 0 0
    """)
  rig = """
    hung Pin: bar Front, position 1, circuit A, pan 30, tilt 60, bolted
    hung Pin: bar Front, position 4, bolted
    """
  rehang(venue, read_rig(rig, venue))
}

// The same, with the third Pin kept at position 7. It points left of the back wall, and up.
pub fn with_kept_lamp() -> Plot {
  var plot = with_idle_lamps(spare_watts: 50)
  angles = Angles { pan: -3000, tilt: -6000 }
  expect plot.hang(Fixture { position: 6, lamp: 1, lamp_number: 3, role: :kept(0, angles) })
  plot
}

// The lights for one side of a spot that a Plot would accept if it had no others.
pub fn allowed_alone(venue: Venue, spot: Size, side: Side) -> List<Light> {
  var lights = List<Light>()
  for position in 0..venue.positions.size {
    for lamp in 0..venue.lamps.size {
      for circuit in 0..venue.circuits.size {
        light = Light { spot, side, position, lamp, lamp_number: 1, circuit }
        var plot = Plot(venue)
        if plot.hang(light.fixture()) { lights.push(light) }
      }
    }
  }

  lights
}

// Two faces that are 2 m apart across the stage, 3 m apart in depth and 1 m apart in height.
pub fn two_faces() -> Venue {
  read_venue("""
    units: meters
    stage: width 16, depth 16
    spot Near: at 0 1, face 1
    spot Far: at 2 4, face 2
    """)
}
