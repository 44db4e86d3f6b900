import random
import ./beam { Aim }
import ./lights { Light, lights_of }
import ./optics { Cone, place }
import ./plot { Fixture }
import ./rig { Angles }
import ./samples
import ./search { plan }
import ./venue { Venue }
import ./venue_file { read_venue }

const room = "units: feet\nstage: width 30, depth 20\nspot Pulpit: at 0 0\n"
const bar = "bar Front: from -10 -10, to 10 -10, height 20, positions 2\n"
const lamps = "lamp Par: beam 20, watts 500, count 4\n"
const power = "circuit A: watts 2000\n"

fn explain(text: Str) -> Text {
  shortfalls(plan(read_venue(room + text)))
    .map(short => "{short.spot.name}. {short.reasons.join(" ")}")
    .join("\n")
}

test "a spot with both sides isn't named" { expect explain(bar + lamps + power) == "" }

test "a side that no position, lamp or circuit could light is told which" {
  expect explain(lamps + power)
    == "Pulpit. No light from either side: no hanging position is at a good angle."
  expect explain(bar + power + "lamp Pin: beam 2, watts 9, count 2")
    == "Pulpit. No light from either side: no lamp is wide enough to cover it."
  expect explain(bar + lamps + "circuit A: watts 499")
    == "Pulpit. No light from either side: no circuit there can power a lamp that would do."
  expect explain(bar + lamps + power + "screen Words: from 2 4, to 6 4, bottom 0, top 3")
    == "Pulpit. No light from the left: every beam that covers it would hit Words."
}

test "a side that's dark because positions, lamps or watts ran out is told which" {
  expect explain(bar + lamps + power + "spot Altar: at 0 2")
    == "Altar. No light from either side: the positions that would do are taken."
  expect explain(bar + power + "lamp Par: beam 20, watts 500")
    .ends_with(": the lamps that would do are in use.")
  expect explain(bar + lamps + "circuit A: watts 999").ends_with(": the circuits are too full.")
}

test "an idle lamp takes its position from other kinds, and is in use everywhere else" {
  var plot = Plot(
    read_venue(
      room + bar + """
        lamp Par: beam 20, watts 500
        lamp Pin: beam 2, watts 9
        circuit A: watts 2000
        """
    )
  )
  (lamp, left, right) = each(
    (0, "the circuits are too full", "the lamps that would do are in use"),
    (1, "the positions that would do are taken", "the circuits are too full"),
  )

  expect plot.hang(Fixture { position: 0, lamp, lamp_number: 1, role: :idle(none) })
  expect shortfalls(plot)[0].reasons
    == ["No light from the left: {left}.", "No light from the right: {right}."]
}

test "a kept lamp takes its position from its own kind too, and uses its lamp and its watts" {
  (count, right) = each((1, "the lamps that would do are in use"), (2, "the circuits are too full"))
  var plot = Plot(
    read_venue(room + bar + "lamp Par: beam 20, watts 500, count {count}\ncircuit A: watts 999")
  )

  at_pulpit = Angles { pan: 4500, tilt: 4572 }
  expect plot.hang(Fixture { position: 0, lamp: 0, lamp_number: 1, role: :kept(0, at_pulpit) })
  expect shortfalls(plot)[0].reasons == [
    "No light from the left: the positions that would do are taken.",
    "No light from the right: {right}.",
  ]
}

test "no side is left dark that a spare lamp could light" (seed: u32) {
  var plot = plan(samples.cramped(seed))
  venue = copy plot.venue
  for spot in plot.short_spots() {
    for side in Side.all.filter(side => not plot.is_lit(spot, side)) {
      for choice in survey(venue, venue.spots[spot], side).choices {
        lamp_number = lights_of(plot).count(light => light.lamp == choice.lamp) + 1
        for circuit in 0..venue.circuits.size {
          light = Light {
            spot,
            side,
            position: choice.position,
            lamp: choice.lamp,
            lamp_number,
            circuit,
          }

          expect not plot.hang(light.fixture())
        }
      }
    }
  }
}

test "a short spot's reasons name just the sides that are dark" (seed: u32) {
  plot = samples.any_plot(seed)
  listed = shortfalls(plot)
  for index, spot in plot.venue.spots {
    reasons = listed.filter(short => short.spot == spot).flat_map(short => short.reasons)
    for side in Side.all {
      mentions = reasons.count(reason => {
        reason.starts_with("No light from the {side.name}:")
          or reason.starts_with("No light from either side:")
      })

      is_lit = lights_of(plot).any(light => light.spot == index and light.side == side)
      expect mentions == if is_lit { 0 } else { 1 }
    }
  }
}

const no_lamps = "the venue lists no lamps"
const too_narrow = "no lamp is wide enough to cover it"
const gone_back = "the lamps that are wide enough have a count of 0"

// The reasons that are true of a side, among those about having no lamp that covers it.
fn true_reasons_about_width(venue: Venue, spot: Spot, side: Side) -> List<Str> {
  good = venue.positions.filter(each => Aim { from: each.at, to: spot.face }.lights_side(side))
  wide = venue.lamps.filter(lamp => good.any(position => {
    cone = Cone { lamp: place(position.at), face: place(spot.face), degrees: lamp.beam }
    cone.width_at_face() >= F64(spot.width) / 1000.0
  }))

  if good.is_empty() or wide.any(lamp => lamp.count > 0) { return [] }
  if venue.lamps.is_empty() { return [no_lamps] }
  if wide.is_empty() { [too_narrow] } else { [gone_back] }
}

// The seeds are fixed, since a beam that's only just wide enough may be taken as too narrow.
test "a reason about the lamps' widths is given just when it's true" {
  var seen = Set<Text>()
  for seed in 0..300 {
    var rng = random.new(seed), venue = samples.irregular(edit rng)
    venue.lamps.truncate(rng.below(5))
    for edit lamp in venue.lamps { lamp.count = rng.below(2) }
    for edit spot in venue.spots { spot.width = 1000 * rng.between(2, 20) }

    for short in shortfalls(Plot(venue)) {
      for side in Side.all {
        reason = short.reasons[if side is :left { 0 } else { short.reasons.size - 1 }]
        given = [no_lamps, too_narrow, gone_back].filter(words => reason.contains(words))
        expect given == true_reasons_about_width(venue, short.spot, side)
        for words in given { seen.add(words) }
      }
    }
  }

  expect seen.size == 3
}
