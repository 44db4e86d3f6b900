// One line of a venue or a rig, such as `spot Pulpit: at -9 4, face 6`. It has a kind, a name and
// fields, and each field is a key and its values.
import unicode
import ./space { Length, Point, max_units, steps_per_unit }

// Something that the leader has to mend. It has no line if something is missing from the file.
pub data Mistake { line: Int?, message: Text }

Mistake is Shown {
  fn text(self) -> Text {
    if @line is some(line) { "line {line}: {@message}" } else { @message }
  }
}

// `body` is all that follows the colon, and `fields` are its parts.
pub data Entry { line: Int, kind: Text, name: Text, body: Text, fields: List<Field> }

pub data Field { key: Text, value: Text }

// It's none for a blank, such as follows a comma at the end of a line.
pub fn read_field(text: Str) -> Field? {
  (key, value) = text.trim().cut(' ')
  if key.is_empty() { none } else { Field { key, value: value else "" } }
}

// An editor may start a new line at any of these. If the reader didn't, a comment could hide the
// line that seems to follow it.
fn is_line_break(c: Char) -> Bool {
  c is '\n' | '\r' | '\u{b}' | '\u{c}' | '\u{85}' | '\u{2028}' | '\u{2029}'
}

// Returns an entry for each line that isn't blank or a comment. `example` is shown to whoever
// leaves out a colon.
pub fn read_entries(text: Str, example: Str = "spot Pulpit: at -9 4") -> List<Entry> {
  var entries = List<Entry>()
  plain = text.trim_prefix("\u{feff}").replace("\r\n", "\n")
  for index, whole_line in unicode.split_where(plain, is_line_break) {
    line = index + 1
    content = unicode.words(whole_line).join(" ")
    if content.is_empty() or content.starts_with("#") { continue }
    if content.chars.any(c => c.is_unsafe_to_print()) {
      fail Mistake { line, message: "this line has a control character" }
    }

    (head, some(body)) = content.cut(':')
      else fail Mistake { line, message: "expected a colon, as in `{example}`" }

    (kind, name) = head.cut(' ')
    fields = body.split(',').filter_map(read_field)
    entries.push(Entry { line, kind, name: (name else "").trim(), body: body.trim(), fields })
  }

  entries
}

pub fn Entry.mistake(self, message: Str) -> Mistake { Mistake { line: @line, message } }

// Refuses any other key, so that a misspelled one can't leave a default in its place.
pub fn Entry.allow_keys(self, keys: [Str]) {
  for field in @fields {
    if not keys.has(field.key) {
      fail @mistake("a {@kind} has no `{field.key}`, only {keys.join(", ")}")
    }
  }
}

// Returns the value of each field that has this key.
pub fn Entry.values(self, key: Str) -> List<Text> {
  var values = List<Text>()
  for field in @fields {
    if field.key == key { values.push(field.value) }
  }

  values
}

pub fn Entry.has(self, key: Str) -> Bool { not @values(key).is_empty() }

pub fn Entry.value(self, key: Str) -> Text {
  match @values(key) {
    [] => fail @mistake("this {@kind} needs `{key}`")
    [value] => value
    else => fail @mistake("`{key}` is given twice")
  }
}

pub fn Entry.whole_number(self, key: Str, low: Int, high: Int) -> Int {
  if @value(key).to_int() is some(number) and low <= number <= high { return number }
  fail @mistake("`{key}` has to be a whole number from {low} to {high}")
}

pub fn Entry.number(self, key: Str, low: F64, high: F64) -> F64 {
  if @value(key).to_float() is some(number) and low <= number <= high { return number }
  fail @mistake("`{key}` has to be a number from {low} to {high}")
}

fn parse_length(word: Str) -> Length? {
  units = try word.to_float()
  Length.of(try (units * F64(steps_per_unit)).round().to_int())
}

// Reads a length that may be 0, such as the height of a screen's bottom edge.
pub fn Entry.height(self, key: Str) -> Length {
  if parse_length(@value(key)) is some(length) and length >= 0 { return length }
  fail @mistake("`{key}` has to be a number from 0 to {max_units}")
}

pub fn Entry.extent(self, key: Str) -> Length {
  if parse_length(@value(key)) is some(length) and length > 0 { return length }
  fail @mistake("`{key}` has to be a number above 0, up to {max_units}")
}

// Reads a place on the floor plan, and returns the point at height `z` above it.
pub fn Entry.place(self, key: Str, z: Length) -> Point {
  value = @value(key)
  if value.words().map(parse_length) is [some(x), some(y)] { return Point { x, y, z } }
  fail @mistake("`{key}` has to be two numbers from -{max_units} to {max_units}")
}

// Names are the same whatever their case.
pub fn find_name(names: [Text], name: Str) -> Size? {
  key = unicode.name_key(name)
  names.find_where(each => unicode.name_key(each) == key)
}
