import vectors { vec3 }
import ./samples
import ./search { plan }
import ./venue_file { read_venue }

// The texts of a drawing, in order.
fn texts(svg: Str) -> List<Text> {
  svg.lines()
    .filter(line => line.contains("</text>"))
    .map(line => { "{line.trim_suffix("</text>").cut_last('>').1 else ""}" })
}

test "a card says where each lamp hangs, what feeds it and how to aim it" {
  plot = plan(read_venue("""
    units: feet
    stage: width 30, depth 20
    bar Front: from 12 -9, to -12 -9, height 20, positions 2
    bar Spare: from 0 -9, to 0 -5, height 20, positions 1
    lamp Par: beam 20, watts 500, count 2
    circuit Dimmer: watts 1000
    spot Pulpit: at 0 0, face 5
    """))

  front = texts(draw_card(plot, 0)).join("|")
  expect front.contains("20 ft above the stage") and front.contains("from its right end.")
  expect front.contains(
    "|1|at 0 ft|Par #1|20°, 500 W|Dimmer|Pulpit|face 5 ft up|53° left|45° down|7.5 ft wide|21.2 ft away|none"
      + "|2|at 24 ft|Par #2|20°, 500 W|Dimmer|Pulpit|face 5 ft up|53° right|45° down|"
  )
  expect texts(draw_card(plot, 1)).has("Nothing hangs on this bar.")
}

test "a beam that's close to a screen is flagged, and never rounded up" {
  expect clearance_cell(2.99)
    == Cell { text: "2.9° clear", detail: "aim with care", is_warning: true }
  expect clearance_cell(3.9) == Cell { text: "3° clear" }
}

fn radians_in(cell: Str) -> F64 {
  (cell.cut_text("°").0.to_float() else panic("no angle in {cell}")).to_radians()
}

test "each lamp is on just its bar's card, and aiming by the card finds the face" (seed: u32) {
  plot = plan(samples.cramped(seed))
  venue = plot.venue
  cards = List.filled_by(venue.bars.size, bar => texts(draw_card(plot, bar)))
  for light in plot.lights {
    position = venue.positions[light.position]
    name = "{venue.lamps[light.lamp].name} #{light.lamp_number}"
    expect cards.sum(card => Int(card.count(text => text == name))) == 1

    card = cards[position.bar]
    row = card[(card.find(name) else panic("it's on another card")) - 2..]
    expect row[0] == "{position.number}" and row[4] == venue.circuits[light.circuit].name

    pan = radians_in(row[7]) * if row[7].ends_with("left") { -1.0 } else { 1.0 }
    tilt = radians_in(row[8])
    pointing = vec3(pan.sin() * tilt.cos(), pan.cos() * tilt.cos(), -tilt.sin())
    to_face = (venue.spots[light.spot].face.in_units() - position.at.in_units()).normalize_or_zero()
    expect (pointing - to_face).length().to_degrees() < 0.71  // Both angles are rounded.
  }
}
