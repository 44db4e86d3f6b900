import random
import ./samples
import ./venue_file { read_venue }

const chapel = """
  units: feet
  stage: width 30, depth 20
  bar Front pipe: from -15 -10, to 15 -10, height 18, positions 3
  bar Back: from -15 0, to 15 0, height 18, positions 2
  lamp Profile 26: beam 26, watts 575, count 2
  lamp Pin: beam 5, watts 50
  circuit A: watts 2400
  circuit B: watts 100, bar Back

  """

const some_lamps: Rig = [
  Hung { lamp: 0, circuit: 0, angles: Angles { pan: -4327, tilt: 4100 } },
  none,
  Hung { lamp: 1, angles: Angles { pan: 0, tilt: -5 }, is_bolted: true },
  none,
  Hung { lamp: 0, circuit: 1 },
]

test "each lamp has a line, which leaves out what the lamp lacks" {
  venue = read_venue(chapel)
  expect write_rig(venue, bare_rig(venue)) == ""
  expect write_rig(venue, some_lamps) == """
    hung Profile 26: bar Front pipe, position 1, circuit A, pan -43.27, tilt 41.00
    hung Pin: bar Front pipe, position 3, pan 0.00, tilt -0.05, bolted
    hung Profile 26: bar Back, position 2, circuit B

    """
}

test "a rig that's written by hand can have comments, any order, any case and finer angles" {
  venue = read_venue(chapel)
  expect read_rig(each("", "# Nothing is up.\n\n"), venue) == bare_rig(venue)
  expect some_lamps == read_rig(
    """
      # As we found it.
      hung profile  26: circuit b, position 2, bar BACK,
      hung Pin: bolted, bar Front pipe, position 3, tilt -0.049, pan -0

      hung Profile 26 : bar Front pipe,position 1, circuit A, pan -43.27, tilt 41
      """,
    venue,
  )
}

// `more` is added to the venue.
fn mistake_in(text: Str, more: Str = "") -> Text {
  _ = read_rig(text, read_venue(chapel + more)) catch e { return "{e}" }
  "none"
}

test "a malformed line is refused" {
  (line, why) = each(
    ("hung Pin bar Back", "expected a colon, as in `hung Profile: bar Front, position 4`"),
    ("lamp Pin: bar Back, position 1", "a line starts with `hung`"),
    ("hung: bar Back, position 1", "this lamp needs a name before its colon"),
    ("hung Pin: position 1", "this hung lamp needs `bar`"),
    ("hung Pin: bar Back", "this hung lamp needs `position`"),
    ("hung Pin: bar Back, position 1, pan 3", "this hung lamp needs `tilt`"),
    ("hung Pin: bar Back, position 1, tilt 3", "this hung lamp needs `pan`"),
    ("hung Pin: bar Back, position 1, pan nan, tilt 3", "`pan` has to be a number of degrees"),
    ("hung Pin: bar Back, position 1, pan 3, tilt 1e300", "`tilt` has to be a number of degrees"),
    ("hung Pin: bar Back, position 1, circuit A, circuit B", "`circuit` is given twice"),
    ("hung Pin: bar Back, position 1, bolted no", "expected nothing after `bolted`"),
    ("hung Pin: bar Back, position 1, kept no", "expected nothing after `kept`"),
    (
      "hung Pin: bar Back, position 1, boltd",
      "a hung lamp has no `boltd`, only bar, position, circuit, pan, tilt, bolted, kept",
    ),
  )

  expect mistake_in("# A comment.\n{line}") == "line 2: {why}"
}

test "what the venue lacks is refused" {
  expect mistake_in("hung Par: bar Back, position 1") == "line 1: the venue has no lamp named `Par`"
  expect mistake_in("hung Pin: bar Mid, position 1") == "line 1: the venue has no bar named `Mid`"
  expect mistake_in("hung Pin: bar Back, position {each(0, 3)}")
    == "line 1: `position` has to be a whole number from 1 to 2"
  expect mistake_in("hung Pin: bar Back, position 1, circuit C")
    == "line 1: the venue has no circuit named `C`"
}

test "a position holds one lamp, and only bolted lamps have to be within their count" {
  (first, second) = ("hung Pin: bar Back, position 1", "hung Pin: bar Back, position 2")
  expect mistake_in("{first}\n{second}\n{first}")
    == "line 3: line 1 already has a lamp at this position"
  expect mistake_in("{first}\n{second}, bolted") == "none"
  expect mistake_in("{first}, bolted\n{second}, bolted")
    == "line 2: more of `Pin` are bolted than its count of 1"
}

const kept_pin = "hung Pin: bar Back, position 1, circuit B, pan 0.00, tilt 8.00"

test "a kept lamp is saved with the marks that it had, wherever they were written" {
  venue = read_venue(chapel)
  (line, marks) = each(
    ("{kept_pin}, kept", "kept"),
    ("{kept_pin}, kept, bolted", "bolted, kept"),
    ("hung Pin: bar Back, kept, position 1, circuit B, pan 0, tilt 8", "kept"),
    ("hung Pin: bar Back, position 1, pan 0, tilt 8, circuit B, kept", "kept"),
  )

  expect write_rig(venue, read_rig(line, venue)) == "{kept_pin}, {marks}\n"
}

test "a kept lamp needs a circuit that reaches it, and both angles" {
  lamp = "hung Pin: bar Front pipe, position 1, kept"
  expect mistake_in(lamp + each("", ", circuit A", ", pan 0, tilt 8"))
    == "line 1: a kept lamp needs `circuit`, `pan` and `tilt`"
  expect mistake_in("{lamp}, circuit B, pan 0, tilt 8")
    == "line 1: this kept lamp's circuit `B` doesn't reach `Front pipe`"
}

test "bolted and kept lamps share their count, and one that's both is counted once" {
  other = "hung Pin: bar Back, position 2"
  expect mistake_in("{kept_pin}, bolted, kept\n{other}") == "none"
  expect mistake_in(each("{kept_pin}, kept\n{other}, bolted", "{other}, bolted\n{kept_pin}, kept"))
    == "line 2: more of `Pin` are bolted or kept than its count of 1"
}

test "kept lamps can fill a circuit exactly, and no further" {
  kept = "circuit C, pan 0, tilt 8, kept"
  rig = """
    hung Profile 26: bar Front pipe, position 1, circuit C, bolted
    hung Pin: bar Back, position 1, {kept}
    hung Profile 26: bar Back, position 2, {kept}
    """
  expect mistake_in(rig, more: "circuit C: watts 625") == "none"
  expect mistake_in(rig, more: "circuit C: watts 624")
    == "line 3: the kept lamps on circuit `C` draw 625 W, and it has 624 W"
}

test "a lamp can't be kept if even the edge of its beam is on a screen" {
  // The screen's top is level with the lamp, whose beam is 5° wide.
  screen = "screen Words: from -20 19, to -10 19, bottom 10, top 18"
  lamp = "hung Pin: bar Back, position 1, circuit A, pan 0"
  expect mistake_in("{lamp}, tilt {each("8", "-2.5")}, kept", more: screen)
    == "line 1: this kept lamp's beam hits the screen `Words`"
  expect mistake_in("{lamp}, {each("tilt -2.51, kept", "tilt 8, bolted")}", more: screen) == "none"
}

test "a name with `kept` after a comma is read whole, and saved with its comma" {
  name = each("A, kept", "A, kept for the band")
  venue = read_venue(chapel + "circuit {name}: watts 99")
  line = "hung Pin: bar Front pipe, position 1, circuit {name}, pan 0.00, tilt 8.00"
  hung = Hung { lamp: 1, circuit: 2, angles: Angles { pan: 0, tilt: 800 } }
  expect read_rig(line, venue)[0] == hung and write_rig(venue, read_rig(line, venue)) == "{line}\n"
  expect read_rig(each("{line}, kept", line.replace(", pan", ", kept, pan")), venue)[0]
    == Hung { ..hung, is_kept: true }
}

test "any rig reads back" (seed: u32) {
  var rng = random.new(seed)
  venue = samples.irregular(edit rng)
  for rig in [samples.any_rig(venue, edit rng), samples.any_rig_with_kept(venue, edit rng)] {
    expect read_rig(write_rig(venue, rig), venue) == rig
  }
}

test "a name with commas can be written just as the venue has it" {
  name = each("A, stage left", "A,B", "Dimmer 1, bar 2", "Dimmer 1, bolted, spare", "C,")
  venue = read_venue(
    chapel + "circuit {name}: watts 9\nbar {name}: from 0 5, to 0 5, height 9, positions 1"
  )
  expect read_rig("hung Pin: bar {name}, position 1, circuit {name}, bolted", venue)[5]
    == Hung { lamp: 1, circuit: 2, is_bolted: true }
}

test "a comma is saved as a colon only if what follows it would pass for a field" {
  venue = read_venue(chapel + "circuit A, stage left: watts 9\ncircuit A, bolted: watts 9")
  rig: Rig = [Hung { lamp: 1, circuit: 2 }, Hung { lamp: 1, circuit: 3 }, none, none, none]
  expect write_rig(venue, rig) == """
    hung Pin: bar Front pipe, position 1, circuit A, stage left
    hung Pin: bar Front pipe, position 2, circuit A: bolted

    """
}

test "a name that the venue lacks is given whole in the mistake, commas and all" {
  expect mistake_in("hung Pin: bar Back, position 1, circuit A, stage left, bolted")
    == "line 1: the venue has no circuit named `A, stage left`"
}

// Each name is the one before it with more added, which often reads like the rest of a line.
fn confusing_names(edit rng: random.Rng, count: Size) -> List<Text> {
  endings: List<Text> = [
    ",",
    " ,",
    ",x",
    ", x",
    " #",
    "\"",
    ", bar A",
    ", position 1",
    ", circuit A",
    ",bolted",
    ", bolted",
    ", kept",
    ", pan 1.00, tilt 2.00",
    ", circuit",
  ]

  var names = List<Text>(), name = if rng.chance(0.8) { "A" } else { "," }
  for _ in 0..count {
    names.push(name)
    for _ in 0..rng.between(1, 2) { name += endings[rng.below(endings.size)] }
  }

  names
}

test "a rig reads back whatever things are named" (seed: u32) {
  var rng = random.new(seed), text = "units: feet\nstage: width 9, depth 9\nspot A: at 0 0\n"
  for index, name in confusing_names(edit rng, 4) {
    text += "bar {name}: from -5 {index}, to 5 {index}, height 9, positions 3\n"
    text += "lamp {name}: beam 20, watts 9, count 3\ncircuit {name}: watts 9\n"
  }

  venue = read_venue(text)
  for rig in [samples.any_rig(venue, edit rng), samples.any_rig_with_kept(venue, edit rng)] {
    expect read_rig(write_rig(venue, rig), venue) == rig
  }
}
