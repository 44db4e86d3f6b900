// The ways to light one side of one spot, if nothing else were hung.
import ./beam { Aim, Beam }
import ./coverage { covers }
import ./glare
import ./rig { Rig, bolted_kind, kept_lamp, movable_counts, spare_watts }
import ./space { in_units }
import ./venue { Side, Spot, Venue }
import ./work { is_aimed }

// The usual advice for faces is a lamp on each side, 45° round and a little less than 45° up.
const ideal_pan = 45.0
const ideal_tilt = 40.0

// Lamps are aimed by hand, so a beam that passes a screen by fewer degrees than this is a risk.
pub const safe_clearance = 3.0

// `position` and `lamp` are indexes into the venue's lists. A lower cost looks better.
pub data Choice {
  position: Size,
  lamp: Size,
  cost: Int,
  is_aimed: Bool = false,   // The rig has a lamp of this kind there, which points at the face.
  is_bolted: Bool = false,  // The rig has one bolted there, so this takes none from the stock.
}

// This also records how far the rejected ones got, to explain why there are no choices.
pub data Survey {
  choices: List<Choice> = [],
  has_position: Bool = false,
  lacks_stock: Bool = false,
  screens_hit: Set<Size> = Set(),
  lacks_power: Bool = false,
}

pub fn survey(venue: Venue, spot: Spot, side: Side) -> Survey {
  survey_within(venue, spot, side, room: venue.circuits.map(circuit => circuit.watts))
}

fn survey_within(venue: Venue, spot: Spot, side: Side, room: [Int]) -> Survey {
  var found = Survey {}
  for position_index, position in venue.positions {
    aim = Aim { from: position.at, to: spot.face }
    if not aim.lights_side(side) { continue }

    found.has_position = true
    for lamp_index, lamp in venue.lamps {
      beam = Beam { aim, degrees: lamp.beam }
      if not covers(beam, spot.width) { continue }

      choice = Choice { position: position_index, lamp: lamp_index, cost: 0 }
      if lamp.count == 0 {
        found.lacks_stock = true
      } else if venue.screens.find_where(screen => not glare.misses(beam, screen)) is some(screen) {
        found.screens_hit.add(screen)
      } else if choice.circuits(venue, room).is_empty() {
        found.lacks_power = true
      } else {
        found.choices.push(Choice { ..choice, cost: cost_of(venue, spot, beam) })
      }
    }
  }

  found
}

// The choices for each side of each spot, without those that the rig's bolted and kept lamps rule
// out.
pub fn choices_from(venue: Venue, rig: Rig) -> List<List<Choice>> {
  (movable, room) = (movable_counts(venue, rig), spare_watts(venue, rig))
  var lists = List<List<Choice>>()
  for spot in venue.spots {
    for side in Side.all {
      var list = List<Choice>()
      for choice in survey_within(venue, spot, side, room).choices {
        place = rig[choice.position]
        if kept_lamp(place) is not none { continue }

        bolted = bolted_kind(place)
        if bolted != choice.lamp and (bolted is not none or movable[choice.lamp] == 0) { continue }

        if place is some(hung) and hung.lamp == choice.lamp {
          aim = Aim { from: venue.positions[choice.position].at, to: spot.face }
          beam = Beam { aim, degrees: venue.lamps[choice.lamp].beam }
          list.push(Choice {
            ..choice,
            is_aimed: is_aimed(hung, beam, venue.screens),
            is_bolted: hung.is_bolted,
          })
        } else {
          list.push(choice)
        }
      }

      lists.push(list)
    }
  }

  lists
}

// Whether a circuit reaches this choice's position, and has its watts. `room` is the watts that
// each circuit has to give.
pub fn Choice.fits_on(self, venue: Venue, circuit: Size, room: [Int]) -> Bool {
  room[circuit] >= venue.lamps[@lamp].watts
    and venue.circuits[circuit].bars.has(venue.positions[@position].bar)
}

// The circuits that it fits on.
pub fn Choice.circuits(self, venue: Venue, room: [Int]) -> List<Size> {
  var circuits = List<Size>()
  for circuit in 0..room.size {
    if @fits_on(venue, circuit, room) { circuits.push(circuit) }
  }

  circuits
}

// The angle by which the beam clears the nearest screen, if there are any.
pub fn least_clearance(venue: Venue, beam: Beam) -> F64? {
  venue.screens.map(screen => glare.clearance(beam, screen)).min_by(degrees => degrees)
}

// The cost is in squared degrees. A beam that's twice as wide as it needs to be, and so a quarter
// as bright, costs as much as 15° of pan.
fn cost_of(venue: Venue, spot: Spot, beam: Beam) -> Int {
  doublings = (beam.width_at_face() / in_units(spot.width)).log2()
  risk = max(safe_clearance - (least_clearance(venue, beam) else safe_clearance), 0.0)
  cost = (beam.aim.pan().abs() - ideal_pan).powi(2)
    + (1.5 * (beam.aim.tilt() - ideal_tilt)).powi(2)
    + (15.0 * doublings).powi(2)
    + (15.0 * risk).powi(2)
  cost.round().to_int() else panic("angles and widths are finite")
}
