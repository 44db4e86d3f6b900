// A rig as text, with a line for each lamp:
//
//     hung Profile 26: bar Front pipe, position 4, circuit A, pan -43.27, tilt 41.02
//
// rig_fields.stet deals with names that have commas of their own.
import ./entry { Entry, find_name, read_entries }
import ./glare
import ./rig { Angles, Hung, Rig, bare_rig, fixed_count, in_degrees, kept_watts, to_hundredths }
import ./rig_fields { keys, read_fields, write_name }
import ./venue { Venue }

pub fn write_rig(venue: Venue, rig: Rig) -> Text {
  var text = ""
  for index, position in venue.positions {
    hung = rig[index] else continue
    text += "hung {venue.lamps[hung.lamp].name}: bar {write_name(venue.bars[position.bar].name)}"
    text += ", position {position.number}"
    if hung.circuit is some(circuit) {
      text += ", circuit {write_name(venue.circuits[circuit].name)}"
    }

    if hung.angles is some(angles) {
      text += ", pan {in_degrees(angles.pan).to_fixed(2)}"
      text += ", tilt {in_degrees(angles.tilt).to_fixed(2)}"
    }

    if hung.is_bolted { text += ", bolted" }
    if hung.is_kept { text += ", kept" }
    text += "\n"
  }

  text
}

pub fn read_rig(text: Str, venue: Venue) -> Rig {
  var rig = bare_rig(venue), lines = Map<Size, Int>()
  for line in read_entries(text, example: "hung Profile: bar Front, position 4") {
    if line.kind != "hung" { fail line.mistake("a line starts with `hung`") }
    if line.name.is_empty() { fail line.mistake("this lamp needs a name before its colon") }

    entry = Entry { ..line, kind: "hung lamp", fields: read_fields(line.body, venue) }
    entry.allow_keys(keys)
    hung = read_hung(entry, venue)
    position = read_position(entry, venue)
    first_line = lines.get_or_insert(position, entry.line)
    if first_line != entry.line {
      fail entry.mistake("line {first_line} already has a lamp at this position")
    }

    rig[position] = hung
    if hung.is_fixed() { check_count(entry, venue, rig, hung.lamp) }
    if hung.is_kept { check_kept(entry, venue, rig, position, hung) }
  }

  rig
}

fn check_count(entry: Entry, venue: Venue, rig: Rig, kind: Size) {
  lamp = venue.lamps[kind]
  if fixed_count(rig, kind) <= lamp.count { return }

  has_kept = rig.any(place => place is some(hung) and hung.is_kept and hung.lamp == kind)
  marks = if has_kept { "bolted or kept" } else { "bolted" }
  fail entry.mistake("more of `{lamp.name}` are {marks} than its count of {lamp.count}")
}

// A rehang can't mend a kept lamp, so it has to follow the rules about power and screens already.
// `rig` has this lamp and those on earlier lines.
fn check_kept(entry: Entry, venue: Venue, rig: Rig, index: Size, hung: Hung) {
  (some(plugged_into), some(angles)) = (hung.circuit, hung.angles)
    else fail entry.mistake("a kept lamp needs `circuit`, `pan` and `tilt`")

  position = venue.positions[index]
  circuit = venue.circuits[plugged_into]
  if not circuit.bars.has(position.bar) {
    bar = venue.bars[position.bar]
    fail entry.mistake("this kept lamp's circuit `{circuit.name}` doesn't reach `{bar.name}`")
  }

  watts = kept_watts(venue, rig, plugged_into)
  if watts > circuit.watts {
    fail entry.mistake(
      "the kept lamps on circuit `{circuit.name}` draw {watts} W, and it has {circuit.watts} W"
    )
  }

  for screen in venue.screens {
    if not glare.misses_along(position.at, angles.axis(), venue.lamps[hung.lamp].beam, screen) {
      fail entry.mistake("this kept lamp's beam hits the screen `{screen.name}`")
    }
  }
}

fn read_hung(entry: Entry, venue: Venue) -> Hung {
  var hung = Hung { lamp: look_up(entry, "lamp", entry.name, venue.lamps.map(lamp => lamp.name)) }
  if entry.has("circuit") {
    hung.circuit = read_name(entry, "circuit", venue.circuits.map(circuit => circuit.name))
  }

  if entry.has("pan") or entry.has("tilt") {
    hung.angles = Angles { pan: read_angle(entry, "pan"), tilt: read_angle(entry, "tilt") }
  }

  hung.is_bolted = read_mark(entry, "bolted")
  hung.is_kept = read_mark(entry, "kept")
  hung
}

fn read_mark(entry: Entry, key: Str) -> Bool {
  if not entry.has(key) { return false }
  if not entry.value(key).is_empty() { fail entry.mistake("expected nothing after `{key}`") }
  true
}

fn read_position(entry: Entry, venue: Venue) -> Size {
  bar = read_name(entry, "bar", venue.bars.map(bar => bar.name))
  number = entry.whole_number("position", 1, venue.positions.count(position => position.bar == bar))
  venue.positions.find_where(position => position.bar == bar and position.number == number)
    else panic("a bar's positions are numbered from 1")
}

fn read_angle(entry: Entry, key: Str) -> Int {
  if entry.value(key).to_float() is some(degrees) and to_hundredths(degrees) is some(angle) {
    return angle
  }

  fail entry.mistake("`{key}` has to be a number of degrees")
}

fn read_name(entry: Entry, key: Str, names: [Text]) -> Size {
  look_up(entry, key, entry.value(key), names)
}

fn look_up(entry: Entry, kind: Str, name: Str, names: [Text]) -> Size {
  find_name(names, name) else fail entry.mistake("the venue has no {kind} named `{name}`")
}
