// A rig as text, with a line for each lamp:
//
//     hung Profile 26: bar Front pipe, position 4, circuit A, pan -43.27, tilt 41.02
//
// Commas separate the fields, but a name can have them too. No name can have a colon, so inside a
// field a colon stands for a comma.
import unicode
import ./entry { Entry, read_entries }
import ./rig { Angles, Hung, Rig, bare_rig, fixed_count, in_degrees, to_hundredths }
import ./venue { Venue }

const keys: List<Str> = ["bar", "position", "circuit", "pan", "tilt", "bolted"]

pub fn write_rig(venue: Venue, rig: Rig) -> Text {
  var text = ""
  for index, position in venue.positions {
    hung = rig[index] else continue
    text += "hung {venue.lamps[hung.lamp].name}: bar {write_name(venue.bars[position.bar].name)}"
    text += ", position {position.number}"
    if hung.circuit is some(circuit) {
      text += ", circuit {write_name(venue.circuits[circuit].name)}"
    }

    if hung.angles is some(angles) {
      text += ", pan {in_degrees(angles.pan).to_fixed(2)}"
      text += ", tilt {in_degrees(angles.tilt).to_fixed(2)}"
    }

    text += if hung.is_bolted { ", bolted\n" } else { "\n" }
  }

  text
}

// A comma is written as a colon only where it would seem to end the name.
fn write_name(name: Str) -> Text {
  var text = ""
  for index, piece in name.split(',').list() {
    if index > 0 {
      text += if looks_like_field(piece) { ":" } else { "," }
    }

    text += piece
  }

  text
}

fn key_of(piece: Str) -> Str { piece.trim().cut(' ').0 }

fn looks_like_field(piece: Str) -> Bool { piece.is_blank() or keys.has(key_of(piece)) }

pub fn read_rig(text: Str, venue: Venue) -> Rig {
  var rig = bare_rig(venue), lines = Map<Size, Int>()
  for line in read_entries(text, example: "hung Profile: bar Front, position 4") {
    if line.kind != "hung" { fail line.mistake("a line starts with `hung`") }
    if line.name.is_empty() { fail line.mistake("this lamp needs a name before its colon") }

    entry = Entry { ..line, kind: "hung lamp", body: hide_commas_in_names(line.body, venue) }
    entry.allow_keys(keys)
    hung = read_hung(entry, venue)
    position = read_position(entry, venue)
    first_line = lines.get_or_insert(position, entry.line)
    if first_line != entry.line {
      fail entry.mistake("line {first_line} already has a lamp at this position")
    }

    rig[position] = hung
    lamp = venue.lamps[hung.lamp]
    if hung.is_bolted and fixed_count(rig, hung.lamp) > lamp.count {
      fail entry.mistake("more of `{lamp.name}` are bolted than its count of {lamp.count}")
    }
  }

  rig
}

fn hide_commas_in_names(body: Str, venue: Venue) -> Text {
  pieces = body.split(',').list()
  var fields = List<Text>(), start = 0
  while start < pieces.size {
    end = start + pieces_in_field(pieces[start..], venue)
    fields.push(pieces[start..end].join(":"))
    start = end
  }

  fields.join(",")
}

// A name ends at the next thing that looks like a field, unless the venue has only a longer one.
fn pieces_in_field(pieces: [Str], venue: Venue) -> Size {
  key = key_of(pieces[0])
  names = match key {
    "bar" => venue.bars.map(bar => bar.name)
    "circuit" => venue.circuits.map(circuit => circuit.name)
    else => return 1
  }

  ends = List
    .filled_by(pieces.size, index => index + 1)
    .filter(end => end == pieces.size or looks_like_field(pieces[end]))
  ends.first_where(end => {
    name = pieces[..end].join(",").trim().trim_prefix(key).replace(":", ",")
    find_name(names, name) is not none
  }) else ends[0]
}

fn read_hung(entry: Entry, venue: Venue) -> Hung {
  var hung = Hung { lamp: look_up(entry, "lamp", entry.name, venue.lamps.map(lamp => lamp.name)) }
  if entry.has("circuit") {
    hung.circuit = read_name(entry, "circuit", venue.circuits.map(circuit => circuit.name))
  }

  if entry.has("pan") or entry.has("tilt") {
    hung.angles = Angles { pan: read_angle(entry, "pan"), tilt: read_angle(entry, "tilt") }
  }

  hung.is_bolted = entry.has("bolted")
  if hung.is_bolted and not entry.value("bolted").is_empty() {
    fail entry.mistake("expected nothing after `bolted`")
  }

  hung
}

fn read_position(entry: Entry, venue: Venue) -> Size {
  bar = read_name(entry, "bar", venue.bars.map(bar => bar.name))
  number = entry.whole_number("position", 1, venue.positions.count(position => position.bar == bar))
  venue.positions.find_where(position => position.bar == bar and position.number == number)
    else panic("a bar's positions are numbered from 1")
}

fn read_angle(entry: Entry, key: Str) -> Int {
  if entry.value(key).to_float() is some(degrees) and to_hundredths(degrees) is some(angle) {
    return angle
  }

  fail entry.mistake("`{key}` has to be a number of degrees")
}

fn read_name(entry: Entry, key: Str, names: [Text]) -> Size {
  look_up(entry, key, entry.value(key).replace(":", ","), names)
}

fn look_up(entry: Entry, kind: Str, name: Str, names: [Text]) -> Size {
  find_name(names, name) else fail entry.mistake("the venue has no {kind} named `{name}`")
}

fn find_name(names: [Text], name: Str) -> Size? {
  key = unicode.name_key(name)
  names.find_where(each => unicode.name_key(each) == key)
}
