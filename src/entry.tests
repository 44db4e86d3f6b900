fn entry(line: Str) -> Entry { read_entries(line)[0] }

test "blank lines, comments and spacing are ignored" {
  fields: List<Field> = [Field { key: "at", value: "1 2" }]
  expect read_entries("\u{feff}# note\r\n\r\n  spot\tPastor's  chair #2 :at 1  2 \r\n")
    == [Entry { line: 3, kind: "spot", name: "Pastor's chair #2", body: "at 1 2", fields }]
}

test "a line needs a colon, and can't hold a control character" {
  expect read_entries("\nspot Pulpit at 1 2") fails Mistake { line: some(2), .. }
  expect read_entries("spot A\u{1b}[2J: at 1 2") fails Mistake { line: some(1), .. }
}

test "lengths are rounded to thousandths" {
  expect entry("spot A: at -1.2346 1000").place("at", 7) == Point { x: -1235, y: 1_000_000, z: 7 }
  expect entry("screen A: bottom 0").height("bottom") == 0
}

test "a value that isn't a number in range is refused" {
  line = entry("spot A: size {each("", "x", "nan", "inf", "-1", "1000.001", "1e300", "1 2")}")
  expect line.height("size") fails Mistake { .. }
  expect line.extent("size") fails Mistake { .. }
  expect line.number("size", 0.0, 1000.0) fails Mistake { .. }
  expect line.whole_number("size", 0, 1000) fails Mistake { .. }
}

test "a field that's missing, repeated or unknown is refused" {
  line = entry("spot A: face 1, face 2, widht 3")
  expect line.place("at", 0) fails Mistake { message: "this spot needs `at`", .. }
  expect line.extent("face") fails Mistake { message: "`face` is given twice", .. }
  expect line.allow_keys(["face", "width"]) fails Mistake {
    message: "a spot has no `widht`, only face, width",
    ..,
  }
}
