// A rig as text, with a line for each lamp:
//
//     hung Profile 26: bar Front pipe, position 4, circuit A, pan -43.27, tilt 41.02
import ./rig { Rig, in_degrees }
import ./venue { Venue }

pub fn write_rig(venue: Venue, rig: Rig) -> Text {
  var text = ""
  for index, position in venue.positions {
    hung = rig[index] else continue
    text += "hung {venue.lamps[hung.lamp].name}: bar {venue.bars[position.bar].name}"
    text += ", position {position.number}"
    if hung.circuit is some(circuit) { text += ", circuit {venue.circuits[circuit].name}" }
    if hung.angles is some(angles) {
      text += ", pan {in_degrees(angles.pan).to_fixed(2)}"
      text += ", tilt {in_degrees(angles.tilt).to_fixed(2)}"
    }

    text += if hung.is_bolted { ", bolted\n" } else { "\n" }
  }

  text
}
