// Splits a rig's line into fields. Commas separate them, but a bar's or a circuit's name can have
// commas too, so `Comma` says which ones can end a name, and `name_size` picks among those.
//
// No name can have a colon, so in a name a colon stands for a comma that never ends it.
import ./entry { Field, find_name, read_field }
import ./venue { Venue }

pub const keys: List<Str> = ["bar", "position", "circuit", "pan", "tilt", "bolted", "kept"]

// What a comma that comes after the start of a name may be, going by the words that follow it.
type Comma =
  // They can't start a field, as in `circuit A, stage left`.
  | in_name
  // They start a field, or there are none. Such a comma in a name is saved as a colon.
  | likely_end
  // They start with `kept`. Rigs that were saved before that was a field can have a name like
  // `A, kept`, so such a comma in a name is still saved as a comma.
  | possible_end

// A piece is what's between one comma and the next.
fn comma_before(piece: Str) -> Comma {
  field = read_field(piece) else return :likely_end
  if field.key == "kept" { return :possible_end }
  if keys.has(field.key) { :likely_end } else { :in_name }
}

pub fn write_name(name: Str) -> Text {
  var text = ""
  for index, piece in name.split(',').list() {
    if index > 0 {
      text += if comma_before(piece) is :likely_end { ":" } else { "," }
    }

    text += piece
  }

  text
}

pub fn read_fields(body: Str, venue: Venue) -> List<Field> {
  pieces = body.split(',').list()
  var fields = List<Field>(), start = 0
  while start < pieces.size {
    first = read_field(pieces[start])
    if first is some(head) and names_for(head.key, venue) is some(names) {
      size = name_size(pieces[start..], head.key, names)
      field = read_field(pieces[start..start + size].join(":")) else panic("it starts with a key")
      fields.push(Field { ..field, value: field.value.replace(":", ",") })
      start += size
    } else {
      if first is some(field) { fields.push(field) }
      start += 1
    }
  }

  fields
}

// The names that a field with this key can give, if it gives one.
fn names_for(key: Str, venue: Venue) -> List<Text>? {
  match key {
    "bar" => venue.bars.map(bar => bar.name)
    "circuit" => venue.circuits.map(circuit => circuit.name)
    else => none
  }
}

// How many of these pieces belong to the name that follows `key`. It ends at the first likely end
// that gives one of the venue's names, or else at the last possible end that does. If none does, it
// ends as soon as it can, and that's the name that the mistake gives.
fn name_size(pieces: [Str], key: Str, names: [Text]) -> Size {
  var shortest: Size? = none, longest_known: Size? = none
  for size in 1..=pieces.size {
    comma = if size == pieces.size { Comma.likely_end } else { comma_before(pieces[size]) }
    if comma is :in_name { continue }
    if shortest is none { shortest = size }

    name = pieces[..size].join(",").trim().trim_prefix(key).replace(":", ",")
    if find_name(names, name) is none { continue }
    if comma is :likely_end { return size }
    longest_known = size
  }

  longest_known else shortest else panic("the line's end is an end")
}
