// The card that a volunteer takes up to one bar.
import vectors { vec2 }
import ./beam { Aim }
import ./choices { least_clearance, safe_clearance }
import ./plot { Light, Plot, beam_of }
import ./sheet { Font, Sheet, inner_width, margin }
import ./space { Point, Unit, in_units }
import ./symbols { draw_empty_position, draw_lamp }
import ./venue { Bar, Venue }

const row_height = 34.0

// Every card has these words. Cards from earlier runs are known by them, so don't reword them.
const counting_words = "Count and measure from its"

table Column | heading: Str   | x: F64 | width: F64 {
  position   | "Position"     | 46.0   | 62.0
  lamp       | "Lamp"         | 112.0  | 122.0
  circuit    | "Circuit"      | 240.0  | 66.0
  spot       | "Aim at"       | 312.0  | 130.0
  pan        | "Pan"          | 450.0  | 62.0
  tilt       | "Tilt"         | 516.0  | 62.0
  beam       | "Beam at face" | 584.0  | 80.0
  screen     | "Screens"      | 670.0  | 68.0
}

data Cell { text: Text, detail: Text = "", is_warning: Bool = false }

pub fn draw_card(plot: Plot, bar_index: Size) -> Text {
  venue = plot.venue
  bar = venue.bars[bar_index]
  lights = plot.lights
    .filter(light => venue.positions[light.position].bar == bar_index)
    .sorted_by(light => light.position)

  var sheet = Sheet(bar.name, "Card {bar_index + 1} of {venue.bars.size}. {venue.title}")
  height = measure(in_units(bar.from.z), venue.unit)
  sheet.write_line(
    "This bar is {height} above the stage's floor. {counting_words} {end_name(bar.from, bar.to)}.",
    Font { size: 12.0 },
  )
  draw_bar(edit sheet, venue, bar_index, lights)

  if lights.is_empty() {
    sheet.write_line("Nothing hangs on this bar.", Font { size: 12.0, class: "bold" })
    return sheet.svg()
  }

  draw_table(edit sheet, venue, bar, lights)
  sheet.bottom += 6.0
  for note in [
    "Face the stage's back wall, as the congregation does. Pan left or right from there, and tilt down from level.",
    "Then have someone stand on the spot, center the beam on their face, and check that the screens stay dark.",
  ] {
    sheet.write_line(note, Font { class: "quiet" })
  }

  sheet.svg()
}

pub fn is_card(file: [u8]) -> Bool { file.contains(counting_words) }

fn measure(length: F64, unit: Unit) -> Text { "{length.round_to(2)} {unit.symbol}" }

// Names an end of a bar as the congregation sees it.
fn end_name(end: Point, other: Point) -> Str {
  if end == other { return "only position" }
  if (end.x - other.x).abs() >= (end.y - other.y).abs() {
    if end.x < other.x { "left end" } else { "right end" }
  } else {
    if end.y < other.y { "front end" } else { "back end" }
  }
}

// Draws the bar from above, turned so that its numbers run across the page.
fn draw_bar(edit sheet: Sheet, venue: Venue, bar_index: Size, lights: [Light]) {
  bar = venue.bars[bar_index]
  start = vec2(margin + 25.0, sheet.bottom + 36.0)
  end = start + vec2(inner_width - 50.0, 0.0)
  sheet.line(start, end, "bar")
  if bar.from != bar.to {
    for (at, name) in [(start, end_name(bar.from, bar.to)), (end, end_name(bar.to, bar.from))] {
      sheet.text(at + vec2(0.0, 36.0), name, Font { size: 10.0, class: "quiet", anchor: :middle })
    }
  }

  along = Aim { from: bar.from, to: bar.to }.offset().xy().normalize() else vec2(1.0, 0.0)
  positions = venue.positions.filter(position => position.bar == bar_index)
  for position in positions {
    fraction = if positions.size == 1 {
      0.5
    } else {
      F64(position.number - 1) / F64(positions.size - 1)
    }

    center = start.mix(end, fraction)
    if lights.first_where(light => venue.positions[light.position] == position) is some(light) {
      toward = beam_of(venue, light).aim.offset().xy()
      heading = vec2(along.dot(toward), -along.cross(toward))
      draw_lamp(edit sheet, center, heading, light.side, position.number)
    } else {
      draw_empty_position(edit sheet, center)
      if positions.size > 40 { continue }  // The numbers would run together.
      font = Font { size: 9.0, class: "quiet", anchor: :middle }
      sheet.text(center + vec2(0.0, 16.0), "{position.number}", font)
    }
  }

  sheet.bottom = start.y + 44.0
}

fn draw_table(edit sheet: Sheet, venue: Venue, bar: Bar, lights: [Light]) {
  sheet.bottom += 22.0
  for column in Column.all {
    sheet.text(vec2(column.x, sheet.bottom - 6.0), column.heading, Font { class: "bold" })
  }

  for row, light in lights {
    top = sheet.bottom
    if row % 2 == 0 {
      sheet.box(vec2(margin, top), inner_width, row_height, "band")
    }

    sheet.box(vec2(margin + 6.0, top + 11.0), 11.0, 11.0, "empty")  // To tick when it's done.
    for column in Column.all {
      cell = cell_of(venue, bar, light, column)
      class = if cell.is_warning { "bold warning" } else { "" }
      sheet.text(vec2(column.x, top + 15.0), cell.text, Font {
        size: 12.0,
        class,
        max_width: column.width,
      })

      if cell.detail.is_empty() { continue }
      detail_font = Font { size: 9.5, class: "quiet", max_width: column.width }
      sheet.text(vec2(column.x, top + 28.0), cell.detail, detail_font)
    }

    sheet.bottom += row_height
  }
}

fn cell_of(venue: Venue, bar: Bar, light: Light, column: Column) -> Cell {
  position = venue.positions[light.position]
  lamp = venue.lamps[light.lamp]
  spot = venue.spots[light.spot]
  beam = beam_of(venue, light)
  match column {
    :position => Cell {
      text: "{position.number}",
      detail: "at {measure(Aim { from: bar.from, to: position.at }.throw(), venue.unit)}",
    }
    :lamp => Cell {
      text: "{lamp.name} #{light.lamp_number}",
      detail: "{lamp.beam}°, {lamp.watts} W",
    }
    :circuit => Cell { text: venue.circuits[light.circuit].name }
    :spot => Cell {
      text: spot.name,
      detail: "face {measure(in_units(spot.face.z), venue.unit)} up",
    }
    :pan => {
      pan = beam.aim.pan()
      Cell { text: "{pan.abs().to_fixed(0)}° {if pan < 0.0 { "left" } else { "right" }}" }
    }
    :tilt => Cell { text: "{beam.aim.tilt().to_fixed(0)}° down" }
    :beam => Cell {
      text: "{measure(beam.width_at_face().round_to(1), venue.unit)} wide",
      detail: "{measure(beam.aim.throw().round_to(1), venue.unit)} away",
    }
    :screen => clearance_cell(least_clearance(venue, beam))
  }
}

// The angle is rounded down, so that it never promises more room than there is.
fn clearance_cell(clearance: F64?) -> Cell {
  degrees = clearance else return Cell { text: "none" }
  if degrees >= safe_clearance { return Cell { text: "{degrees.floor()}° clear" } }
  Cell {
    text: "{(degrees * 10.0).floor() / 10.0}° clear",
    detail: "aim with care",
    is_warning: true,
  }
}
