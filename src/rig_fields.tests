import ./venue_file { read_venue }

// The fields of a line, for a venue that has these circuits.
fn split(body: Str, circuits: [Str]) -> List<Text> {
  var text = "units: feet\nstage: width 9, depth 9\n"
  for name in circuits { text += "circuit {name}: watts 9\n" }
  read_fields(body, read_venue(text)).map(field => "{field.key}={field.value}")
}

test "a name ends before a field, unless the venue has only a longer one" {
  expect split("circuit A, bolted", ["A", "A, bolted"]) == ["circuit=A", "bolted="]
  expect split("circuit A, bolted", ["A, bolted"]) == ["circuit=A, bolted"]
  expect split("circuit A: bolted", ["A", "A, bolted"]) == ["circuit=A, bolted"]
}

test "a name ends before `kept` only if no name of the venue's goes on through it" {
  expect split("circuit A, kept", ["A"]) == ["circuit=A", "kept="]
  expect split("circuit A, kept", ["A", "A, kept"]) == ["circuit=A, kept"]
  expect split("circuit A, kept, kept", ["A", "A, kept"]) == ["circuit=A, kept", "kept="]
}

test "a name that the venue lacks ends before the first field" {
  expect split("circuit B, left, kept, pan 1,", ["A"]) == ["circuit=B, left", "kept=", "pan=1"]
}
