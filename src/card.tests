import random
import vectors { Vec3, vec3 }
import ./drawing { Shape, number_in, shapes, texts }
import ./lights { Light, lights_of }
import ./optics { cone_of, place }
import ./rig { Rig, angles_of }
import ./rig_file { read_rig }
import ./samples
import ./search { plan, rehang }
import ./venue_file { read_venue }

test "a card says where each lamp hangs, what feeds it and how to aim it" {
  plot = plan(read_venue("""
    units: feet
    stage: width 30, depth 20
    bar Front: from 12 -9, to -12 -9, height 20, positions 2
    bar Spare: from 0 -9, to 0 -5, height 20, positions 1
    lamp Par: beam 20, watts 500, count 2
    circuit Dimmer: watts 1000
    spot Pulpit: at 0 0, face 5
    """))

  front = texts(draw_card(plot, 0)).join("|")
  expect front.contains("20 ft above the stage") and front.contains("from its right end.")
  expect front.contains(
    "|1|at 0 ft|Par #1|20°, 500 W|Dimmer|Pulpit|face 5 ft up|53° left|45° down|7.5 ft wide|21.2 ft away|none"
      + "|2|at 24 ft|Par #2|20°, 500 W|Dimmer|Pulpit|face 5 ft up|53° right|45° down|"
  )
  expect texts(draw_card(plot, 1)).has("Nothing hangs on this bar.")
}

test "a beam that's close to a screen is flagged, and never rounded up" {
  expect clearance_cell(2.99)
    == Cell { text: "2.9° clear", detail: "aim with care", is_warning: true }
  expect clearance_cell(3.9) == Cell { text: "3° clear" }
}

// The rows of a card's table. Each gives the texts that are written under each heading.
fn rows_of(svg: Str) -> List<Map<Text, List<Text>>> {
  var headings = List<Shape>(), rows = List<Map<Text, List<Text>>>()
  for shape in shapes(svg) {
    if shape.tag == "polygon" and shape.class == "empty" { rows.push(Map()) }  // A box to tick.
    if shape.tag != "text" { continue }

    if rows.is_empty() {
      if shape.class == "bold" and shape.points[0].x > margin { headings.push(shape) }
    } else if headings.last_where(each => each.points[0].x == shape.points[0].x) is some(heading) {
      rows[rows.size - 1].get_or_insert(heading.text, []).push(shape.text)
    }
  }

  rows
}

// A bar's lights, in the order of their positions.
fn lights_on(plot: Plot, bar: Int) -> List<Light> {
  var lights = List<Light>()
  for index, position in plot.venue.positions {
    if position.bar == bar {
      lights.append(lights_of(plot).filter(light => light.position == index))
    }
  }

  lights
}

test "each lamp is on just its bar's card, with its position and its circuit" (seed: u32) {
  plot = plan(samples.cramped(seed))
  venue = plot.venue
  cards = List.filled_by(venue.bars.size, bar => draw_card(plot, bar))
  for light in lights_of(plot) {
    position = venue.positions[light.position]
    name = "{venue.lamps[light.lamp].name} #{light.lamp_number}"
    expect cards.sum(card => Int(texts(card).count(text => text == name))) == 1

    rows = rows_of(cards[position.bar])
    row = rows.first_where(each => each["Lamp"][0] == name) else panic("it's on another card")
    expect row["Position"][0] == "{position.number}"
    expect row["Circuit"] == [venue.circuits[light.circuit].name]
  }
}

fn gives_length(text: Str, length: F64, tolerance: F64, ending: Str) -> Bool {
  (number_in(text) - length).abs() <= tolerance + 1e-9 and text.ends_with(ending)
}

test "each row names its own lamp, circuit and person, and gives true lengths" (seed: u32) {
  plot = samples.any_plot(seed)
  venue = plot.venue
  unit = if venue.unit == :feet { "ft" } else { "m" }
  for index, bar in venue.bars {
    svg = draw_card(plot, index)
    expect texts(svg)[0] == bar.name
    expect texts(svg)[2].starts_with("This bar is {F64(bar.from.z) / 1000.0} {unit} above")

    (rows, lights) = (rows_of(svg), lights_on(plot, index))
    expect rows.size == lights.size
    for at, row in rows {
      light = lights[at]
      (lamp, cone) = (venue.lamps[light.lamp], cone_of(venue, light))
      expect row["Lamp"] == ["{lamp.name} #{light.lamp_number}", "{lamp.beam}°, {lamp.watts} W"]
      expect row["Circuit"] == [venue.circuits[light.circuit].name]
      expect row["Aim at"]
        == [venue.spots[light.spot].name, "face {cone.face.z.round_to(2)} {unit} up"]

      along = (cone.lamp - place(bar.from)).length()
      expect row["Position"][0] == "{venue.positions[light.position].number}"
      expect gives_length(row["Position"][1].trim_prefix("at "), along, 0.005, " {unit}")
      expect gives_length(row["Beam at face"][0], cone.width_at_face(), 0.05, " {unit} wide")
      expect gives_length(row["Beam at face"][1], cone.throw(), 0.05, " {unit} away")
    }
  }
}

// How many degrees a lamp that's set by a row's angles points away from a face.
fn degrees_off(row: Map<Text, List<Text>>, lamp: Vec3<F64>, face: Vec3<F64>) -> F64 {
  pan = number_in(row["Pan"][0]).to_radians()
    * if row["Pan"][0].ends_with("left") { -1.0 } else { 1.0 }
  tilt = number_in(row["Tilt"][0]).to_radians()
  pointing = vec3(pan.sin() * tilt.cos(), pan.cos() * tilt.cos(), -tilt.sin())
  (pointing - (face - lamp).normalize_or_zero()).length().to_degrees()
}

test "a lamp that's hung and aimed by a card alone points at the person it names" (seed: u32) {
  for plot in [samples.any_plot(seed), plan(samples.cramped(seed))] {
    for bar in 0..plot.venue.bars.size { check_aiming(plot, bar) }
  }
}

fn check_aiming(plot: Plot, bar_index: Size) {
  svg = draw_card(plot, bar_index)
  bar = plot.venue.bars[bar_index]

  // The volunteer finds the end to measure from by its name.
  toward = match texts(svg)[2].cut_text("from its ").1 else "" {
    "left end." => vec3(-1.0, 0.0, 0.0)
    "right end." => vec3(1.0, 0.0, 0.0)
    "front end." => vec3(0.0, -1.0, 0.0)
    "back end." => vec3(0.0, 1.0, 0.0)
    else => panic("no end is named")
  }

  ends = [place(bar.from), place(bar.to)].sorted_by(end => -end.dot(toward))
  along = (ends[1] - ends[0]).normalize_or_zero()
  expect along.dot(toward) < -0.7  // Nobody could take the other end for that one.

  (rows, lights) = (rows_of(svg), lights_on(plot, bar_index))
  expect rows.size == lights.size
  for at, row in rows {
    cone = cone_of(plot.venue, lights[at])
    expect degrees_off(row, cone.lamp, cone.face) < 0.71  // Both angles are rounded.

    lamp = ends[0] + along.scale(number_in(row["Position"][1].trim_prefix("at ")))
    spot = plot.venue.spots.first_where(each => each.name == row["Aim at"][0])
      else panic("nobody has that name")
    expect degrees_off(row, lamp, place(spot.face)) < 0.75  // So is the length along the bar.
  }
}

test "a card's sketch shows each lamp at its position, pointing as it would from above" (
  seed: u32,
) {
  plot = samples.any_plot(seed)
  for index, bar in plot.venue.bars {
    sketch = shapes(draw_card(plot, index))
    ends = (sketch.first_where(shape => shape.class == "bar") else panic("no bar")).points
    lamps = drawing.lamps(sketch)
    lights = lights_on(plot, index)
    expect lamps.size == lights.size

    along = (place(bar.to) - place(bar.from)).xy()
    for at, light in lights {
      cone = cone_of(plot.venue, light)
      fraction = (lamps[at].center.x - ends[0].x) / (ends[1].x - ends[0].x)
      shown = place(bar.from).mix(place(bar.to), fraction)
      expect (shown - cone.lamp).length() < 0.002  // Positions are rounded to thousandths.
      expect lamps[at].center.y == ends[0].y
      expect lamps[at].side == light.side.name
      expect lamps[at].number == "{plot.venue.positions[light.position].number}"

      // The page's y runs down, so turning the sketch back onto the bar flips it too.
      heading = lamps[at].heading
      turned = along.scale(heading.x) - vec2(-along.y, along.x).scale(heading.y)
      aim = (cone.face - cone.lamp).xy()
      expect (turned.normalize_or_zero() - aim.normalize_or_zero()).length() < 0.01
    }
  }
}

// Checks each row's clearance against the model's, and returns how many say "aim with care".
fn check_clearances(plot: Plot) -> Int {
  var warnings = 0
  for bar in 0..plot.venue.bars.size {
    lights = lights_on(plot, bar)
    for at, row in rows_of(draw_card(plot, bar)) {
      cone = cone_of(plot.venue, lights[at])
      gaps = plot.venue.screens.map(screen => cone.degrees_from_screen(screen))
      cell = row["Screens"]
      if gaps.min_by(gap => gap) is some(gap) {
        understated_by = gap - number_in(cell[0])
        expect gap > 0.0 and -1e-6 < understated_by < if gap < 3.0 { 0.1 } else { 1.0 }
        expect cell.has("aim with care") == (gap < 3.0)
        if gap < 3.0 { warnings += 1 }
      } else {
        expect cell == ["none"]
      }
    }
  }

  warnings
}

test "a card gives the true room to the nearest screen, rounded down" (seed: u32) {
  _ = check_clearances(samples.any_plot(seed))
}

test "the random plots include beams that have to be aimed with care" {
  expect List.filled_by(20, seed => check_clearances(samples.any_plot(seed))).sum() >= 5
}

test "a warning is on the card of a beam that passes a screen by a degree or two" {
  // The lamp is 45° up, and its beam's top edge is 35° down. The near screen ends 33.69° down.
  plot = plan(read_venue("""
    units: feet
    stage: width 40, depth 20
    bar Side: from -10 5, to -10 5, height 15, positions 1
    lamp Par: beam 20, watts 500
    circuit A: watts 500
    screen Far: from -5 19, to 5 19, bottom 8, top 14
    screen Near: from 8 0, to 8 10, bottom 3, top 9
    spot Pulpit: at 0 5, face 5
    """))
  expect rows_of(draw_card(plot, 0))[0]["Screens"] == ["1.3° clear", "aim with care"]
  expect draw_card(plot, 0).contains(`warning">1.3° clear<`)
}

test "names in capitals don't print over the next column" {
  plot = plan(read_venue("""
    units: feet
    stage: width 30, depth 20
    bar Front: from -10 -10, to 10 -10, height 20, positions 1
    lamp SOURCE FOUR ZOOM: beam 20, watts 500
    circuit DIMMER 12A: watts 1800
    spot WOMENS CHOIR ROW AA: at 9 0
    """))
  expect drawing.overrunning_texts(draw_card(plot, 0)) == []
}

const order_of_work =
  "Do all taking down and unplugging first, on every bar. Only then hang, aim and plug in."

test "a rehang's card gives every lamp's job" {
  venue = read_venue("""
    units: feet
    stage: width 30, depth 20
    bar Front: from -10 -10, to 10 -10, height 20, positions 3
    bar Back: from 0 9, to 0 9, height 20, positions 1
    bar Bare: from 0 12, to 0 12, height 20, positions 1
    lamp Par: beam 20, watts 500, count 2
    lamp Pin: beam 2, watts 50
    circuit A: watts 1000
    circuit B: watts 50
    spot Pulpit: at 0 0
    """)
  rig = read_rig(
    """
      hung Pin: bar Front, position 1, circuit B
      hung Pin: bar Front, position 2, circuit A, bolted
      hung Par: bar Front, position 3, circuit B
      hung Par: bar Back, position 1
      """,
    venue,
  )
  plot = rehang(venue, rig)
  cards = List.filled_by(3, bar => texts(draw_card(plot, bar, Work(rig, plot))))
  expect cards[0].join("|").contains(
    "|Take down.|1|at 0 ft|Pin|2°, 50 W|B"
      + "|Hang, aim and plug in.|1|at 0 ft|Par #1|20°, 500 W|A|Pulpit|face 5.5 ft up|45° right"
      + "|46° down|7.1 ft wide|20.3 ft away|none"
      + "|Replug: unplug from A, and leave unplugged.|2|at 10 ft|Pin #1|2°, 50 W|unplugged|nobody"
      + "|bolted, and idle"
      + "|Re-aim. Replug: unplug from B first, and later plug into A.|3|at 20 ft|Par #2|"
  )
  expect cards[1].join("|").contains("|Take down.|1|at 0 ft|Par|20°, 500 W|unplugged|")
  expect cards.map(card => card.has("This bar needs no work.")) == [false, false, true]
  expect cards.all(card => card.has(order_of_work))
  expect not texts(draw_card(plot, 0)).has(order_of_work)
}

test "a kept lamp's row gives its number and circuit, and no angles to set" {
  svg = draw_card(samples.with_kept_lamp(), 0)
  row = rows_of(svg).last() else panic("no rows")
  expect row.keys() == ["Position", "Lamp", "Circuit", "Aim at"]
  expect row.values().map(cell => cell[0]) == ["7", "Pin #3", "A", "leave its aim"]

  [kept] = drawing.lamps(shapes(svg)).filter(lamp => lamp.side == "kept") else panic("not one")
  expect kept.number == "7"
  expect drawing.are_near([kept.heading.normalize_or_zero()], [vec2(-0.5, -0.866)])
}

// A row as the crew reads it. The job is the first thing that's written under "Position".
data Task { job: Text, position: Size, lamp: Size, circuit: Size?, spot: Size?, says_kept: Bool }

fn tasks_on(svg: Str, venue: Venue, bar: Int) -> List<Task> {
  rows_of(svg).map(row => Task {
    job: row["Position"][0],
    position: venue.positions.find_where(each => {
      each.bar == bar and "{each.number}" == row["Position"][1]
    }) else panic("no such position"),
    lamp: venue.lamps.find_where(lamp => lamp.name == row["Lamp"][0].cut_text(" #").0)
      else panic("no such lamp"),
    circuit: venue.circuits.find_where(circuit => circuit.name == row["Circuit"][0]),
    spot: venue.spots.find_where(spot => row.get("Aim at") is some(cell) and cell[0] == spot.name),
    says_kept: row.get("Aim at") is some(cell) and cell.has("kept, and stays on"),
  })
}

// Does just what the cards say, and checks that each job can be done when its turn comes.
fn follow(tasks: [Task], venue: Venue, take start: Rig) -> Rig {
  var rig = start
  for task in tasks {
    if task.job.starts_with("Hang") { continue }

    edit hung = rig[task.position] else panic("no lamp is there")
    expect hung.lamp == task.lamp
    if task.job.contains("unplug from") {
      from = venue.circuits[hung.circuit.take() else panic("it isn't plugged in")]
      expect task.job.contains("unplug from {from.name}")
    }

    if task.job == "Take down." {
      expect not hung.is_bolted
      rig[task.position] = none
    }
  }

  for task in tasks {
    if task.job == "Take down." { continue }

    is_new = task.job == "Hang, aim and plug in."
    if is_new {
      expect rig[task.position] is none
      expect rig.count(place => place?.lamp == task.lamp) < venue.lamps[task.lamp].count
      rig[task.position] = Hung { lamp: task.lamp }
    }

    edit hung = rig[task.position] else panic("no lamp is there")
    if is_new or task.job.starts_with("Re-aim.") {
      face = venue.spots[task.spot else panic("nobody is named")].face
      hung.angles = angles_of(Aim { from: venue.positions[task.position].at, to: face })
    }

    if is_new or task.job.contains("plug into") {
      circuit = task.circuit else panic("no circuit is named")
      expect hung.circuit is none
      expect is_new or task.job.ends_with("plug into {venue.circuits[circuit].name}.")
      hung.circuit = circuit
    }
  }

  rig
}

test "doing just what the cards say turns any rig into the one that's saved" (seed: u32) {
  var rng = random.new(seed)
  venue = if seed % 2 == 0 { samples.cramped(seed) } else { samples.irregular(edit rng) }
  check_cards(venue, samples.any_rig(venue, edit rng))
}

test "following the cards gives the saved rig, and a kept lamp's row says to leave it" (seed: u32) {
  var rng = random.new(seed)
  venue = if seed % 2 == 0 { samples.cramped(seed) } else { samples.irregular(edit rng) }
  check_cards(venue, samples.any_rig_with_kept(venue, edit rng))
}

fn check_cards(venue: Venue, rig: Rig) {
  plot = rehang(venue, rig)
  work = Work(rig, plot)

  var tasks = List<Task>()
  for bar in 0..venue.bars.size {
    svg = draw_card(plot, bar, work)
    on_card = tasks_on(svg, venue, bar)
    expect texts(svg).has("This bar needs no work.")
      == on_card.all(task => task.job == "Leave as it is.")
    expect drawing.lamps(shapes(svg)).size == on_card.count(task => task.job != "Take down.")
    tasks.append(on_card)
  }

  expect follow(tasks, venue, rig) == work.after
  for task in tasks {
    expect task.says_kept == (rig[task.position]?.is_kept == true)
    if task.says_kept {
      expect task.job == "Leave as it is." and task.circuit == rig[task.position]?.circuit
    }
  }

  // No lamp goes without a row, and the summary counts what the cards say.
  expect tasks.count(task => not task.job.starts_with("Hang"))
    == rig.count(place => place is not none)
  expect Job.all.map(job => work.count(job))
    == ["Take down", "Hang", "Re-aim", "Replug", "Leave"].map(
      word => Int(tasks.count(task => task.job.contains(word)))
    )
}
