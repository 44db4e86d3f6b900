import random
import ./lights { Light, lights_of }
import ./rig { bare_rig }
import ./venue_file { read_venue }

const chapel = """
  units: feet
  stage: width 30, depth 20
  bar Front: from -15 -10, to 15 -10, height 20, positions 4
  lamp Par: beam 20, watts 500, count 3
  lamp Led: beam 20, watts 100
  circuit Big: watts 900
  circuit Small: watts 500
  spot Pulpit: at 0 2
  spot Altar: at 0 5
  """

const capacity = [900, 500]

fn par(position: Size) -> Choice { Choice { position, lamp: 0, cost: 0 } }

fn led(position: Size) -> Choice { Choice { position, lamp: 1, cost: 0 } }

test "the packing picks the circuit, and clearing gives everything back" {
  venue = read_venue(chapel)
  var draft = Draft(venue, bare_rig(venue))
  expect draft.try_hang(venue, 1, par(3), :tightest) and draft.watts_left == [900, 0]
  draft.clear(venue, 1)
  expect draft == Draft(venue, bare_rig(venue))
  expect draft.try_hang(venue, 1, par(3), :roomiest) and draft.watts_left == [400, 500]
  expect lights_of(draft.to_plot(venue, bare_rig(venue)))
    == [Light { spot: 0, side: :right, position: 3, lamp: 0, lamp_number: 1, circuit: 0 }]
}

test "making room frees a position, a lamp or a circuit" {
  venue = read_venue(chapel)
  var draft = Draft(venue, bare_rig(venue)), rng = random.new(1)
  expect draft.try_hang(venue, 0, par(0), :tightest) and draft.try_hang(venue, 1, par(3), :tightest)
  expect draft.try_hang(venue, 2, led(1), :tightest)

  choice = each(par(3), led(2), par(2))
  expect not draft.try_hang(venue, 3, choice, :tightest)
  expect not draft.make_room(venue, capacity, choice, edit rng).is_empty()
  expect draft.try_hang(venue, 3, choice, :tightest)
}

test "plugging in afresh gathers spare watts, and keeps the same lights" {
  venue = read_venue(chapel)
  var draft = Draft(venue, bare_rig(venue))
  expect draft.try_hang(venue, 0, led(0), :tightest) and draft.try_hang(venue, 1, par(3), :tightest)
  expect draft.watts_left == [400, 400]
  expect draft.replug_for(venue, capacity, par(2)) and draft.try_hang(venue, 3, par(2), :tightest)
  expect lights_of(draft.to_plot(venue, bare_rig(venue))).map(light => light.position) == [0, 2, 3]
}
