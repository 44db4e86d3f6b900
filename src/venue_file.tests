import random

const room = "units: feet\nstage: width 20, depth 10\n"
const christmas: [u8] = embed "../examples/christmas.txt"

fn mistake_in(text: Str) -> Text {
  _ = read_venue(text) catch e { return "{e}" }
  "none"
}

test "every kind of line is read, in any order" {
  venue = read_venue("""
    spot Pulpit: at -2 1
    spot Choir: width 4, at 0 5, face 2.25
    circuit Any: watts 2000
    circuit Back: watts 900, bar BACK
    screen Words: from -1 6, to 2 7, bottom 3, top 5
    lamp Par: beam 12.5, watts 300, count 4
    lamp Odd: beam 40, watts 650
    bar Front: from -4 -3, to 4 -3, height 6, positions 2
    bar Back: from -4 1, to 4 1, height 5, positions 1
    stage: width 12, depth 7
    units: meters
    title: Easter, 10:30
    """)

  front = Bar {
    name: "Front",
    from: Point { x: -4000, y: -3000, z: 6000 },
    to: Point { x: 4000, y: -3000, z: 6000 },
  }

  expect venue.title == "Easter, 10:30" and venue.unit == :meters
  expect venue.stage == Stage { width: 12_000, depth: 7000 }
  expect venue.bars.size == 2 and venue.bars[0] == front
  expect venue.positions == [
    Position { bar: 0, number: 1, at: front.from },
    Position { bar: 0, number: 2, at: front.to },
    Position { bar: 1, number: 1, at: Point { x: 0, y: 1000, z: 5000 } },
  ]
  expect venue.lamps == [
    Lamp { name: "Par", beam: 12.5, watts: 300, count: 4 },
    Lamp { name: "Odd", beam: 40.0, watts: 650, count: 1 },
  ]
  expect venue.circuits == [
    Circuit { name: "Any", watts: 2000, bars: [0, 1] },
    Circuit { name: "Back", watts: 900, bars: [1] },
  ]
  expect venue.screens == [
    Screen {
      name: "Words",
      low: Point { x: -1000, y: 6000, z: 3000 },
      high: Point { x: 2000, y: 7000, z: 5000 },
    },
  ]
  expect venue.spots == [
    Spot { name: "Pulpit", face: Point { x: -2000, y: 1000, z: 1650 }, width: 900 },
    Spot { name: "Choir", face: Point { x: 0, y: 5000, z: 2250 }, width: 4000 },
  ]
}

test "in feet, a face is 5.5 up and 3 wide unless the spot says" {
  expect read_venue(room + "spot A: at 0 0").spots
    == [Spot { name: "A", face: Point { x: 0, y: 0, z: 5500 }, width: 3000 }]
}

test "the units and the stage are needed, once each" {
  expect mistake_in("") == "the file needs a line that starts with `units:`"
  expect mistake_in("units: feet") == "the file needs a line that starts with `stage:`"
  expect mistake_in("units: cubits") == "line 1: the units have to be feet or meters"
  expect mistake_in(room + "stage: width 1, depth 1") == "line 3: line 2 already gives this stage"
}

test "a line needs a known kind and a name of its own" {
  expect mistake_in(room + "scren A: top 1")
    == "line 3: a line starts with one of title, units, stage, bar, lamp, circuit, screen, spot"
  expect mistake_in(room + "spot: at 1 1") == "line 3: this spot needs a name before its colon"
  expect mistake_in(room + "title A: B") == "line 3: expected a colon straight after `title`"
  expect mistake_in(room + "circuit a: watts 1\ncircuit A: watts 1")
    == "line 4: line 3 already gives this circuit"
  expect mistake_in(room + "circuit A: watts 1, bar B") == "line 3: no bar is named `B`"
}

test "two positions can't be in one place" {
  across = "bar A: from 0 0, to 4 0, height 9, positions 3\n"
  expect mistake_in(room + across + "bar B: from 4 5, to 4 0, height 9, positions 2")
    == "line 4: position 2 is in the same place as position 3 of A"
}

test "two bars can't each have a position where they cross, between whole thousandths" {
  front = "bar Front: from -10 -10, to 10 -10, height 20, positions 4\n"
  expect mistake_in(room + front + "bar Spur: from 0 -20, to -5 -5, height 20, positions 4")
    == "line 4: position 3 is in the same place as position 2 of Front"
}

test "a screen needs a width and a height" {
  expect mistake_in(room + "screen A: from 0 0, to 1 0, bottom 2, top 2")
    == "line 3: `top` has to be above `bottom`"
  expect mistake_in(room + "screen A: from 1 0, to 1 0, bottom 2, top 3")
    == "line 3: `from` and `to` have to differ"
}

test "a damaged file is read or refused, and never panics" (position: u16, new_byte: u8?) {
  var input = copy christmas
  index = Int(position) % input.size
  if new_byte is some(byte) { input[index] = byte } else { input.truncate(index) }
  _ = mistake_in(input.utf8_lossy())
}

test "a screen isn't lost in a comment that ends with a lone carriage return" {
  text = room + "# The screens\rscreen Words: from -9 3, to 9 3, bottom 0, top 9\n"
  expect read_venue(text).screens.size == 1
}

// These are all the line breaks that Unicode has.
const line_ends: List<Text> = [
  "\n",
  "\r\n",
  "\r",
  "\u{b}",
  "\u{c}",
  "\u{85}",
  "\u{2028}",
  "\u{2029}",
]

test "however its lines end, a file gives the same venue and the same line numbers" (seed: u32) {
  var rng = random.new(seed), text = ""
  lines = christmas.utf8_lossy().lines()
  for line in lines {
    // The space keeps a blank line's LF from joining the CR before it.
    text += "{line} {line_ends[rng.below(line_ends.size)]}"
  }

  expect read_venue(text) == read_venue(christmas.utf8_lossy())
  expect mistake_in(text + "spot").starts_with("line {lines.size + 1}:")
}
