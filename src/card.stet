// The card that a volunteer takes up to one bar.
import vectors { vec2 }
import ./beam { Aim, Beam }
import ./choices { least_clearance, safe_clearance }
import ./footprint { Flat }
import ./plot { Fixture, Plot, beam_of }
import ./rig { Hung }
import ./sheet { Font, Sheet, inner_width, margin }
import ./space { Point, Unit, in_units }
import ./symbols { draw_empty_position, draw_lamp }
import ./venue { Lamp, Spot, Venue }
import ./work { Job, Work }

const row_height = 34.0
const job_height = 16.0

// Every card has these words. Cards from earlier runs are known by them, so don't reword them.
const counting_words = "Count and measure from its"

table Column | heading: Str   | x: F64 | width: F64 {
  position   | "Position"     | 46.0   | 62.0
  lamp       | "Lamp"         | 112.0  | 122.0
  circuit    | "Circuit"      | 240.0  | 66.0
  spot       | "Aim at"       | 312.0  | 130.0
  pan        | "Pan"          | 450.0  | 62.0
  tilt       | "Tilt"         | 516.0  | 62.0
  beam       | "Beam at face" | 584.0  | 80.0
  screen     | "Screens"      | 670.0  | 68.0
}

data Cell { text: Text, detail: Text = "", is_warning: Bool = false }

// In a rehang, `job` is written above the cells. A column with no cell is left blank.
data Row { cells: List<(Column, Cell)>, job: Text? = none }

// There's `work` only in a rehang.
pub fn draw_card(plot: Plot, bar_index: Size, work: Work? = none) -> Text {
  venue = plot.venue
  bar = venue.bars[bar_index]
  positions = List
    .filled_by(venue.positions.size, position => Size(position))
    .filter(position => venue.positions[position].bar == bar_index)

  var sheet = Sheet(bar.name, "Card {bar_index + 1} of {venue.bars.size}. {venue.title}")
  height = measure(in_units(bar.from.z), venue.unit)
  sheet.write_line(
    "This bar is {height} above the stage's floor. {counting_words} {end_name(bar.from, bar.to)}.",
    Font { size: 12.0 },
  )
  if work is some(rehang) { write_order_of_work(edit sheet, rehang, positions) }
  draw_bar(edit sheet, plot, bar_index, positions)

  rows = positions.flat_map(position => table_rows(plot, position, work))
  if rows.is_empty() {
    sheet.write_line("Nothing hangs on this bar.", Font { size: 12.0, class: "bold" })
    return sheet.svg()
  }

  draw_table(edit sheet, rows)
  sheet.bottom += 6.0
  for note in [
    "Face the stage's back wall, as the congregation does. Pan left or right from there, and tilt down from level.",
    "Then have someone stand on the spot, center the beam on their face, and check that the screens stay dark.",
  ] {
    sheet.write_line(note, Font { class: "quiet" })
  }

  sheet.svg()
}

pub fn is_card(file: [u8]) -> Bool { file.contains(counting_words) }

fn measure(length: F64, unit: Unit) -> Text { "{length.round_to(2)} {unit.symbol}" }

// Names an end of a bar as the congregation sees it.
fn end_name(end: Point, other: Point) -> Str {
  if end == other { return "only position" }
  if (end.x - other.x).abs() >= (end.y - other.y).abs() {
    if end.x < other.x { "left end" } else { "right end" }
  } else {
    if end.y < other.y { "front end" } else { "back end" }
  }
}

// Until the first round is done everywhere, a lamp or a circuit's watts may still be in use.
fn write_order_of_work(edit sheet: Sheet, work: Work, positions: [Size]) {
  font = Font { size: 12.0, class: "bold" }
  sheet.write_line(
    "Do all taking down and unplugging first, on every bar. Only then hang, aim and plug in.",
    font,
  )
  if positions.all(position => work.jobs(position).all(job => job is :leave)) {
    sheet.write_line("This bar needs no work.", font)
  }
}

// Draws the bar from above, turned so that its numbers run across the page.
fn draw_bar(edit sheet: Sheet, plot: Plot, bar_index: Size, positions: [Size]) {
  venue = plot.venue
  bar = venue.bars[bar_index]
  start = vec2(margin + 25.0, sheet.bottom + 36.0)
  end = start + vec2(inner_width - 50.0, 0.0)
  sheet.line(start, end, "bar")
  if bar.from != bar.to {
    for (at, name) in [(start, end_name(bar.from, bar.to)), (end, end_name(bar.to, bar.from))] {
      sheet.text(at + vec2(0.0, 36.0), name, Font { size: 10.0, class: "quiet", anchor: :middle })
    }
  }

  along = Aim { from: bar.from, to: bar.to }.offset().xy().normalize() else vec2(1.0, 0.0)
  for index in positions {
    position = venue.positions[index]
    fraction = if positions.size == 1 {
      0.5
    } else {
      F64(position.number - 1) / F64(positions.size - 1)
    }

    center = start.mix(end, fraction)
    if plot.fixture_at(index) is some(fixture) {
      heading = turned(fixture.direction(venue).xy(), along)
      draw_lamp(edit sheet, center, heading, fixture.role, position.number)
    } else {
      draw_empty_position(edit sheet, center)
      if positions.size > 40 { continue }  // The numbers would run together.
      font = Font { size: 9.0, class: "quiet", anchor: :middle }
      sheet.text(center + vec2(0.0, 16.0), "{position.number}", font)
    }
  }

  sheet.bottom = start.y + 44.0
}

// A direction on the page, when a bar that runs `along` is drawn across it.
fn turned(toward: Flat, along: Flat) -> Flat { vec2(along.dot(toward), -along.cross(toward)) }

fn draw_table(edit sheet: Sheet, rows: [Row]) {
  sheet.bottom += 22.0
  for column in Column.all {
    sheet.text(vec2(column.x, sheet.bottom - 6.0), column.heading, Font { class: "bold" })
  }

  for index, row in rows {
    above_cells = if row.job is none { 0.0 } else { job_height }
    if index % 2 == 0 {
      sheet.box(vec2(margin, sheet.bottom), inner_width, above_cells + row_height, "band")
    }

    // To tick when it's done.
    sheet.box(vec2(margin + 6.0, sheet.bottom + 11.0), 11.0, 11.0, "empty")
    if row.job is some(job) {
      x = Column.position.x
      font = Font { size: 12.0, class: "bold", max_width: margin + inner_width - x }
      sheet.text(vec2(x, sheet.bottom + 15.0), job, font)
    }

    top = sheet.bottom + above_cells
    for (column, cell) in row.cells {
      class = if cell.is_warning { "bold warning" } else { "" }
      sheet.text(vec2(column.x, top + 15.0), cell.text, Font {
        size: 12.0,
        class,
        max_width: column.width,
      })

      if cell.detail.is_empty() { continue }
      detail_font = Font { size: 9.5, class: "quiet", max_width: column.width }
      sheet.text(vec2(column.x, top + 28.0), cell.detail, detail_font)
    }

    sheet.bottom = top + row_height
  }
}

// A position has a row for a lamp that comes down, and then one for a lamp that ends up there.
fn table_rows(plot: Plot, position: Size, work: Work?) -> List<Row> {
  venue = plot.venue
  var rows = List<Row>(), job: Text? = none
  if work is some(rehang) {
    (before, after, jobs) = (rehang.before[position], rehang.after[position], rehang.jobs(position))
    if jobs.has(:take_down) {
      hung = before else panic("what comes down was up")
      cells = lamp_cells(venue, position, hung.lamp, lamp_number: none, circuit: hung.circuit)
      rows.push(Row { cells, job: instruction(venue, :take_down, before, after) })
    }

    job = jobs
      .filter(each => each is not :take_down)
      .map(each => instruction(venue, each, before, after))
      .join(" ")
  }

  if plot.fixture_at(position) is some(fixture) {
    cells = lamp_cells(venue, position, fixture.lamp, fixture.lamp_number, fixture.circuit())
    rows.push(Row { cells: cells + role_cells(venue, fixture), job })
  }

  rows
}

fn instruction(venue: Venue, job: Job, before: Hung?, after: Hung?) -> Text {
  match job {
    :take_down => "Take down."
    :hang => "Hang, aim and plug in."
    :re_aim => "Re-aim."
    :leave => "Leave as it is."
    :replug => match (circuit_name(venue, before), circuit_name(venue, after)) {
      (some(from), some(to)) => "Replug: unplug from {from} first, and later plug into {to}."
      (none, some(to)) => "Replug: plug into {to}."
      (some(from), none) => "Replug: unplug from {from}, and leave unplugged."
      (none, none) => panic("a replug changes the circuit")
    }
  }
}

fn circuit_name(venue: Venue, place: Hung?) -> Text? {
  hung = try place
  venue.circuits[try hung.circuit].name
}

// What every row starts with. A lamp that comes down has no number.
fn lamp_cells(
  venue: Venue,
  position: Size,
  lamp: Size,
  lamp_number: Size?,
  circuit: Size?,
) -> List<(Column, Cell)> {
  [
    (:position, position_cell(venue, position)),
    (:lamp, lamp_cell(venue.lamps[lamp], lamp_number)),
    (:circuit, Cell { text: circuit.map(index => venue.circuits[index].name) else "unplugged" }),
  ]
}

fn position_cell(venue: Venue, index: Size) -> Cell {
  position = venue.positions[index]
  along = Aim { from: venue.bars[position.bar].from, to: position.at }.throw()
  Cell { text: "{position.number}", detail: "at {measure(along, venue.unit)}" }
}

fn lamp_cell(lamp: Lamp, lamp_number: Size?) -> Cell {
  Cell {
    text: if lamp_number is some(number) { "{lamp.name} #{number}" } else { lamp.name },
    detail: "{lamp.beam}°, {lamp.watts} W",
  }
}

fn role_cells(venue: Venue, fixture: Fixture) -> List<(Column, Cell)> {
  match fixture.role {
    :light(spot, _, _) => aiming_cells(venue, venue.spots[spot], beam_of(venue, fixture, spot))
    :idle(_) => [(:spot, Cell { text: "nobody", detail: "bolted, and idle" })]
    :kept(_, _) => [(:spot, Cell { text: "leave its aim", detail: "kept, and stays on" })]
  }
}

fn aiming_cells(venue: Venue, spot: Spot, beam: Beam) -> List<(Column, Cell)> {
  face_height = measure(in_units(spot.face.z), venue.unit)
  pan = beam.aim.pan()
  width = measure(beam.width_at_face().round_to(1), venue.unit)
  throw = measure(beam.aim.throw().round_to(1), venue.unit)
  [
    (:spot, Cell { text: spot.name, detail: "face {face_height} up" }),
    (:pan, Cell { text: "{pan.abs().to_fixed(0)}° {if pan < 0.0 { "left" } else { "right" }}" }),
    (:tilt, Cell { text: "{beam.aim.tilt().to_fixed(0)}° down" }),
    (:beam, Cell { text: "{width} wide", detail: "{throw} away" }),
    (:screen, clearance_cell(least_clearance(venue, beam))),
  ]
}

// The angle is rounded down, so that it never promises more room than there is.
fn clearance_cell(clearance: F64?) -> Cell {
  degrees = clearance else return Cell { text: "none" }
  if degrees >= safe_clearance { return Cell { text: "{degrees.floor()}° clear" } }
  Cell {
    text: "{(degrees * 10.0).floor() / 10.0}° clear",
    detail: "aim with care",
    is_warning: true,
  }
}
