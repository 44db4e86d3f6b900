// Reads a venue from the text that the leader writes. Its lines can be in any order.
import unicode
import ./entry { Entry, Mistake, find_name, read_entries }
import ./space { Point, Unit, spread }
import ./venue { Bar, Circuit, Lamp, Position, Screen, Spot, Stage, Venue, max_watts }

const max_positions_on_bar = 1000
const max_lamps_of_kind = 1_000_000

table Kind | is_named: Bool {
  title    | false
  units    | false
  stage    | false
  bar      | true
  lamp     | true
  circuit  | true
  screen   | true
  spot     | true
}

pub fn read_venue(text: Str) -> Venue {
  entries = read_entries(text)
  check_kinds_and_names(entries)

  var venue = Venue {
    title: of_kind(entries, :title).first()?.body else "Lighting plot",
    unit: read_unit(required(entries, :units)),
    stage: read_stage(required(entries, :stage)),
  }

  for entry in of_kind(entries, :bar) { add_bar(edit venue, entry) }
  venue.lamps = of_kind(entries, :lamp).map(read_lamp)
  bar_names = venue.bars.map(bar => bar.name)
  venue.circuits = of_kind(entries, :circuit).map(entry => read_circuit(entry, bar_names))
  venue.screens = of_kind(entries, :screen).map(read_screen)
  venue.spots = of_kind(entries, :spot).map(entry => read_spot(entry, venue.unit))
  venue
}

// A name can't be repeated, since the cards tell things apart by their names.
fn check_kinds_and_names(entries: [Entry]) {
  var first_lines = Map<(Kind, Text), Int>()
  for entry in entries {
    kind = Kind.from_name(entry.kind) else fail entry.mistake(
      "a line starts with one of {Kind.all.map(kind => kind.name).join(", ")}"
    )

    if kind.is_named and entry.name.is_empty() {
      fail entry.mistake("this {kind.name} needs a name before its colon")
    }

    if not kind.is_named and not entry.name.is_empty() {
      fail entry.mistake("expected a colon straight after `{kind.name}`")
    }

    first_line = first_lines.get_or_insert((kind, unicode.name_key(entry.name)), entry.line)
    if first_line != entry.line {
      fail entry.mistake("line {first_line} already gives this {kind.name}")
    }
  }
}

fn of_kind(entries: [Entry], kind: Kind) -> List<Entry> {
  entries.filter(entry => entry.kind == kind.name)
}

fn required(entries: [Entry], kind: Kind) -> Entry {
  of_kind(entries, kind).first() else fail Mistake {
    line: none,
    message: "the file needs a line that starts with `{kind.name}:`",
  }
}

fn read_unit(entry: Entry) -> Unit {
  Unit.from_name(entry.body) else fail entry.mistake("the units have to be feet or meters")
}

fn read_stage(entry: Entry) -> Stage {
  entry.allow_keys(["width", "depth"])
  Stage { width: entry.extent("width"), depth: entry.extent("depth") }
}

fn add_bar(edit venue: Venue, entry: Entry) {
  entry.allow_keys(["from", "to", "height", "positions"])
  height = entry.extent("height")
  bar = Bar { name: entry.name, from: entry.place("from", height), to: entry.place("to", height) }
  count = entry.whole_number("positions", 1, max_positions_on_bar)

  venue.bars.push(bar)
  for index, at in spread(bar.from, bar.to, count) {
    if venue.positions.first_where(other => other.at == at) is some(other) {
      twin = "position {other.number} of {venue.bars[other.bar].name}"
      fail entry.mistake("position {index + 1} is in the same place as {twin}")
    }

    venue.positions.push(Position { bar: venue.bars.size - 1, number: index + 1, at })
  }
}

fn read_lamp(entry: Entry) -> Lamp {
  entry.allow_keys(["beam", "watts", "count"])
  Lamp {
    name: entry.name,
    beam: entry.number("beam", 1.0, 179.0),
    watts: entry.whole_number("watts", 1, max_watts),
    count: if entry.has("count") { entry.whole_number("count", 0, max_lamps_of_kind) } else { 1 },
  }
}

fn read_circuit(entry: Entry, bar_names: [Text]) -> Circuit {
  entry.allow_keys(["watts", "bar"])
  named_bars: List<Size> = entry.values("bar").map(name => {
    find_name(bar_names, name) else fail entry.mistake("no bar is named `{name}`")
  })

  Circuit {
    name: entry.name,
    watts: entry.whole_number("watts", 0, max_watts),
    bars: if named_bars.is_empty() {
      List.filled_by(bar_names.size, bar => bar)
    } else {
      named_bars
    },
  }
}

fn read_screen(entry: Entry) -> Screen {
  entry.allow_keys(["from", "to", "bottom", "top"])
  low = entry.place("from", entry.height("bottom"))
  high = entry.place("to", entry.extent("top"))
  if high.z <= low.z { fail entry.mistake("`top` has to be above `bottom`") }
  if (Point { ..high, z: low.z }) == low { fail entry.mistake("`from` and `to` have to differ") }
  Screen { name: entry.name, low, high }
}

fn read_spot(entry: Entry, unit: Unit) -> Spot {
  entry.allow_keys(["at", "face", "width"])
  height = if entry.has("face") { entry.extent("face") } else { unit.usual_face_height }
  width = if entry.has("width") { entry.extent("width") } else { unit.usual_width }
  Spot { name: entry.name, face: entry.place("at", height), width }
}
