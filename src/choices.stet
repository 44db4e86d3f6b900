// The ways to light one side of one spot, if nothing else were hung.
import ./beam { Aim, Beam }
import ./coverage { covers }
import ./glare
import ./rig { Rig, bolted_kind, kept_lamp, movable_counts }
import ./space { in_units }
import ./venue { Position, Side, Spot, Venue, Watts }
import ./work { is_aimed }

// The usual advice for faces is a lamp on each side, 45° round and a little less than 45° up.
const ideal_pan = 45.0
const ideal_tilt = 40.0

// Lamps are aimed by hand, so a beam that passes a screen by fewer degrees than this is a risk.
pub const safe_clearance = 3.0

// `position` and `lamp` are indexes into the venue's lists. A lower cost looks better.
pub data Choice {
  position: Size,
  lamp: Size,
  cost: Int,
  is_up: Bool = false,      // A lamp of this kind hangs there already.
  is_aimed: Bool = false,   // That lamp points at the face.
  is_bolted: Bool = false,  // That lamp is bolted, so this takes none from the stock.
}

// This also records how far the rejected ones got, to explain why there are no choices.
pub data Survey {
  choices: List<Choice> = [],
  has_position: Bool = false,
  lacks_stock: Bool = false,
  screens_hit: Set<Size> = Set(),
  lacks_power: Bool = false,
}

pub fn survey(venue: Venue, spot: Spot, side: Side) -> Survey {
  var found = Survey {}
  for position_index, position in venue.positions {
    aim = Aim { from: position.at, to: spot.face }
    if not aim.lights_side(side) { continue }

    found.has_position = true
    for lamp_index, lamp in venue.lamps {
      beam = Beam { aim, degrees: lamp.beam }
      if not covers(beam, spot.width) { continue }

      if lamp.count == 0 {
        found.lacks_stock = true
      } else if venue.screens.find_where(screen => not glare.misses(beam, screen)) is some(screen) {
        found.screens_hit.add(screen)
      } else if circuits_for(venue, position, lamp.watts).is_empty() {
        found.lacks_power = true
      } else {
        cost = cost_of(venue, spot, beam)
        found.choices.push(Choice { position: position_index, lamp: lamp_index, cost })
      }
    }
  }

  found
}

// The choices for each side of each spot, without those that the rig's bolted and kept lamps rule
// out.
pub fn choices_from(venue: Venue, rig: Rig) -> List<List<Choice>> {
  movable = movable_counts(venue, rig)
  var lists = List<List<Choice>>()
  for spot in venue.spots {
    for side in Side.all {
      var list = List<Choice>()
      for choice in survey(venue, spot, side).choices {
        place = rig[choice.position]
        if kept_lamp(place) is not none { continue }

        bolted = bolted_kind(place)
        if bolted != choice.lamp and (bolted is not none or movable[choice.lamp] == 0) { continue }

        if place is some(hung) and hung.lamp == choice.lamp {
          aim = Aim { from: venue.positions[choice.position].at, to: spot.face }
          beam = Beam { aim, degrees: venue.lamps[choice.lamp].beam }
          list.push(Choice {
            ..choice,
            is_up: true,
            is_aimed: is_aimed(hung, beam, venue.screens),
            is_bolted: hung.is_bolted,
          })
        } else {
          list.push(choice)
        }
      }

      lists.push(list)
    }
  }

  lists
}

// The circuits that could feed this many watts at a position, if they fed nothing else.
pub fn circuits_for(venue: Venue, position: Position, watts: Watts) -> List<Size> {
  var circuits = List<Size>()
  for index, circuit in venue.circuits {
    if circuit.watts >= watts and circuit.bars.has(position.bar) { circuits.push(index) }
  }

  circuits
}

// The angle by which the beam clears the nearest screen, if there are any.
pub fn least_clearance(venue: Venue, beam: Beam) -> F64? {
  venue.screens.map(screen => glare.clearance(beam, screen)).min_by(degrees => degrees)
}

// The cost is in squared degrees. A beam that's twice as wide as it needs to be, and so a quarter
// as bright, costs as much as 15° of pan.
fn cost_of(venue: Venue, spot: Spot, beam: Beam) -> Int {
  doublings = (beam.width_at_face() / in_units(spot.width)).log2()
  risk = max(safe_clearance - (least_clearance(venue, beam) else safe_clearance), 0.0)
  cost = (beam.aim.pan().abs() - ideal_pan).powi(2)
    + (1.5 * (beam.aim.tilt() - ideal_tilt)).powi(2)
    + (15.0 * doublings).powi(2)
    + (15.0 * risk).powi(2)
  cost.round().to_int() else panic("angles and widths are finite")
}
