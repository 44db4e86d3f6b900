import random
import ./plot { Light, Plot }
import ./rig_file { read_rig }
import ./samples
import ./search { plan, rehang }
import ./shortfall { shortfalls }
import ./venue_file { read_venue }

const room = """
  units: feet
  stage: width 30, depth 20
  bar Front: from -15 -10, to 15 -10, height 18, positions 7

  """

fn rehung(venue_text: Str, rig_text: Str) -> Plot {
  venue = read_venue(room + venue_text)
  rehang(venue, read_rig(rig_text, venue))
}

test "from bare bars, a rehang gives the plain run's plot" (seed: u32) {
  venue = samples.cramped(seed)
  expect rehang(venue, read_rig("", venue)).lights == plan(venue).lights
}

test "a bolted lamp is used where it is, or else is idle there" {
  plot = rehung(
    """
      lamp Profile: beam 26, watts 575, count 2
      circuit A: watts 2400
      spot Pulpit: at 0 0
      """,
    """
      hung Profile: bar Front, position 4, circuit A, bolted
      hung Profile: bar Front, position 5, bolted
      """,
  )
  expect plot.idle.map(idle => (idle.position, idle.lamp_number)) == [(3, 1)]
  expect plot.lights.map(light => (light.position, light.lamp_number)) == [(4, 2)]
  expect shortfalls(plot)[0].reasons
    == ["No light from the left: the lamps that would do are in use."]
}

test "every bolted lamp stays, and only those can be idle" (seed: u32) {
  var rng = random.new(seed)
  venue = samples.cramped(seed)
  rig = samples.any_rig(venue, edit rng, bolt_chance: 0.5)
  plot = rehang(venue, rig)
  for position, place in rig {
    idle = plot.idle.filter(each => each.position == position)
    if place is some(hung) and hung.is_bolted {
      lights = plot.lights.filter(light => light.position == position)
      expect lights.map(light => light.lamp) + idle.map(each => each.lamp) == [hung.lamp]
      expect idle.all(each => each.angles == hung.angles)
    } else {
      expect idle == []
    }
  }
}
