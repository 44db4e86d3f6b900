// What a run saves, replaces and refuses to replace.
import random
import server/scenarios {
  CommandResult, check_concurrent, main_host, read_file, read_file_bytes, run_command, write_file,
}
import ./card { draw_card }
import ./commands { chapel, room, with_venue }
import ./plan_view { draw_plan }
import ./plot { Plot }
import ./search { plan }
import ./venue_file { read_venue }

test "the plan is saved in a new folder" with scenarios {
  with_venue(chapel, () => {
    expect run_command("venue.txt plot").exit_code == 0
    expect (read_file("plot/plan.svg") else "").contains(">Not lit from both sides<")
  })
}

test "the rig is saved with the drawings, but never over the venue" with scenarios {
  with_venue(chapel, () => {
    expect run_command("venue.txt plot").exit_code == 0
    expect read_file("plot/rig.txt") == """
      hung Par: bar Front, position 1, circuit A, pan 45.00, tilt 45.72
      hung Par: bar Front, position 2, circuit A, pan -45.00, tilt 45.72

      """

    write_file("rig.txt", chapel)
    expect run_command("rig.txt .").exit_code == 3 and read_file("rig.txt") == chapel
  })
}

test "a failed save gives 3, and a drawing never replaces the venue" with scenarios {
  with_venue(chapel, () => {
    expect run_command("venue.txt venue.txt").exit_code == 3
    write_file("plan.svg", chapel)
    expect run_command("plan.svg .").exit_code == 3 and read_file("plan.svg") == chapel
  })
}

test "a card for a bar that's gone is removed, and other files are left" with scenarios {
  with_venue(chapel + "\nbar Back: from -9 5, to 9 5, height 20, positions 3", () => {
    expect run_command("venue.txt plot").exit_code == 0
    expect (read_file("plot/card-2.svg") else "").contains("<title>Back</title>")

    write_file("plot/card-02.svg", "mine")
    write_file("venue.txt", chapel)
    expect run_command("venue.txt plot").exit_code == 0
    expect (read_file("plot/card-1.svg") else "").contains("<title>Front</title>")
    expect read_file("plot/card-2.svg") is none and read_file("plot/card-02.svg") == "mine"
  })
}

const greeting = `<svg xmlns="http://www.w3.org/2000/svg"><text>Merry Christmas</text></svg>`

test "the church's own Christmas card isn't deleted" with scenarios {
  with_venue(chapel, () => {
    write_file("card-2026.svg", greeting)
    expect run_command("venue.txt .").exit_code == 0
    expect read_file("card-2026.svg") == greeting
  })
}

test "a run removes no file that it doesn't save, except the cards of earlier runs" with scenarios {
  name = each("card-2.svg", "card-2026.svg", "card-0.svg", "card-02.svg", "card-2.svg/a", "a.svg")
  is_named_as_card = name is "card-2.svg" | "card-2026.svg"
  (contents, is_drawn_card) = match each(0..6) {
    0 => (concat([draw_card(plan(read_venue(chapel)), 0)]), true)
    1 => (concat([draw_card(Plot(read_venue(chapel)), 0)]), true)  // Nothing hangs on this one.
    2 => (concat([draw_plan(plan(read_venue(chapel)))]), false)
    3 => (concat([greeting]), false)
    4 => (List.filled(3, u8(0xff)), false)
    else => (List<u8>(), false)
  }

  with_venue(chapel, () => {
    write_file("plot/{name}", contents)
    expect run_command("venue.txt plot").exit_code == 0
    expect read_file_bytes("plot/{name}")
      == if is_named_as_card and is_drawn_card { none } else { some(contents) }
  })
}

// Cards from two plots could hang one lamp twice, or overload a circuit. So the tests below use
// two venues, whose drawings can be told apart by their titles, and their rigs by their lamps.
fn with_two_venues(scene: fn()) {
  hall = "units: feet\nstage: width 30, depth 20\n"
    + "bar Front: from -9 -9, to 9 -9, height 20, positions 2\n"
    + "bar Back: from -9 5, to 9 5, height 20, positions 2\n"
    + "circuit A: watts 500\nspot Pulpit: at 0 0\n"
  with_venue(hall + "title: Advent\nlamp Advent: beam 20, watts 500", () => {
    write_file("easter.txt", hall + "title: Easter\nlamp Easter: beam 20, watts 500")
    scene()
  })
}

fn is_saved_for(title: Str, name: Str) -> Bool {
  read_file("plot/{name}") is some(contents) and contents.contains(title)
}

test "a run that's cut short never leaves an old drawing beside a new one" with scenarios {
  with_two_venues(() => {
    expect run_command("venue.txt plot").exit_code == 0
    outcome = simulate(() => run_command("easter.txt plot"))

    names = ["plan.svg", "side.svg", "card-1.svg", "card-2.svg", "rig.txt"]
    if names.any(name => is_saved_for("Easter", name)) {
      expect not names.any(name => is_saved_for("Advent", name))
    }

    if outcome.exit_code != 0 { expect run_command("easter.txt plot").exit_code == 0 }
    expect names.all(name => is_saved_for("Easter", name))
  })
}

test "a new plan isn't left beside an old side view when a write fails" with scenarios {
  changes_that_work = each(0..30)
  with_two_venues(() => {
    expect run_command("venue.txt plot").exit_code == 0
    main_host().edit_disk(disk => disk.failing_changes = [changes_that_work])
    _ = run_command("easter.txt plot")
    expect not (is_saved_for("Easter", "plan.svg") and is_saved_for("Advent", "side.svg"))
  })
}

test "two runs that save in one folder at once don't mix their drawings" with scenarios {
  with_two_venues(() => check_concurrent("venue.txt plot", "easter.txt plot"))
}

const pulpit_and_pins = """
  lamp Profile: beam 26, watts 575, count 4
  lamp Pin: beam 10, watts 150, count 2
  circuit A: watts 2400
  spot Pulpit: at 0 0
  """

const cross = "hung Pin: bar Front, position 4, circuit A, pan 0.00, tilt 8.00, kept\n"

const lent_rig = "hung Profile: bar Front, position 2, circuit A, pan 45.00, tilt 41.47\n"
  + cross
  + "hung Profile: bar Front, position 6, circuit A, pan -45.00, tilt 41.47\n"

fn refusal(path: Str, why: Str) -> CommandResult {
  CommandResult { exit_code: 3, stderr: "lightplot: \"{path}\" {why}\n" }
}

const is_the_rig = "is the rig that we're starting from, so nothing was saved. Use another folder."

test "a rehang into its own rig's folder says why it's refused" with scenarios {
  with_venue(room + pulpit_and_pins, () => {
    write_file("lent/rig.txt", lent_rig)
    expect run_command("venue.txt lent --from lent/rig.txt") == refusal("lent/rig.txt", is_the_rig)
    expect read_file("lent/rig.txt") == lent_rig
  })
}

test "an input that's in the way is spared under any name, and the refusal says which it is"
    with scenarios {
  names: List<Str> = ["rig.txt", "plan.svg", "side.svg", "card-1.svg", "card-9.svg"]
  name = each(names)
  venue = room + pulpit_and_pins
  (command, text, why) = each(
    ("venue.txt plot --from ./plot/{name}", "hung Profile: bar Front, position 4\n", is_the_rig),
    ("venue.txt plot --from ./plot/{name}", lent_rig, is_the_rig),
    ("./plot/{name} plot", venue, "is the venue, so nothing was saved. Use another folder."),
  )

  // The comment makes it look like an old card.
  input = "# Count and measure from its left end.\n{text}"
  with_venue(venue, () => {
    write_file("plot/{name}", input)
    expect run_command(command) == refusal("plot/{name}", why)
    for saved in names {
      expect read_file("plot/{saved}") == if saved == name { some(input) } else { none }
    }
  })
}

const has_kept_lamp = "has a kept lamp that this run could lose, so nothing was saved. "
  + "To keep it, use --from with that file, and save in another folder."

fn saved_in(folder: Str) -> List<List<u8>?> {
  ["rig.txt", "plan.svg", "side.svg", "card-1.svg"].map(name => read_file_bytes("{folder}/{name}"))
}

test "forgetting --from, or naming another rig, doesn't lose the cross" with scenarios {
  with_venue(room + pulpit_and_pins, () => {
    write_file("lent/rig.txt", lent_rig)
    write_file("easter/rig.txt", cross)
    write_file("other.txt", cross.replace("tilt 8.00", "tilt 12.00"))
    before = saved_in("lent")
    expect run_command("venue.txt lent") == refusal("lent/rig.txt", has_kept_lamp)
    expect run_command("venue.txt lent --from other.txt") == refusal("lent/rig.txt", has_kept_lamp)
    expect saved_in("lent") == before

    expect run_command("venue.txt easter --from lent/rig.txt") == CommandResult {
      stdout: """
        1 of 1 spot lit from both sides, with 2 lamps.
        Circuit A: 1300 of 2400 W
        Work: 0 to take down, 0 to hang, 0 to re-aim, 0 to replug, 3 to leave.

        """,
    }

    expect read_file("easter/rig.txt") == lent_rig
  })
}

// The lamp on the cross, often with one field changed.
fn any_hung_line(position: Int, edit rng: random.Rng) -> Text {
  var line = cross.replace("position 4", "position {position}")
  for (usual, other) in [
    ("Pin", "Profile"),
    ("circuit A", "circuit B"),
    ("pan 0.00", "pan 0.01"),
    ("tilt 8.00", "tilt 7.99"),
    (", kept", ", bolted, kept"),
    (", kept", ""),
  ] {
    if rng.chance(0.1) { line = line.replace(usual, other) }
  }

  line
}

fn any_rig_text(edit rng: random.Rng) -> Text {
  var text = ""
  for position in [3, 4] {
    if rng.chance(0.7) { text += any_hung_line(position, edit rng) }
  }

  text
}

fn kept_lines(rig: Str) -> List<Text> {
  rig.lines().filter(line => line.ends_with(", kept")).map(line => line.replace(", bolted", ""))
}

test "a run is refused just when it would drop or change a kept lamp of the folder's rig"
    with scenarios {
  var rng = random.new(each(0..150))
  (in_folder, from) = (any_rig_text(edit rng), any_rig_text(edit rng))
  is_rehang = rng.chance(0.85)
  with_venue(room + pulpit_and_pins + "\ncircuit B: watts 2400", () => {
    expect run_command("venue.txt plot").exit_code == 0
    write_file("plot/rig.txt", in_folder)
    write_file("up.txt", from)
    before = saved_in("plot")
    outcome = run_command(if is_rehang { "venue.txt plot --from up.txt" } else { "venue.txt plot" })

    still_kept = kept_lines(read_file("plot/rig.txt") else "")
    expect kept_lines(in_folder).all(line => still_kept.has(line))
    if kept_lines(in_folder).all(line => is_rehang and kept_lines(from).has(line)) {
      expect outcome.exit_code == 0 and still_kept == kept_lines(if is_rehang { from } else { "" })
    } else {
      expect outcome == refusal("plot/rig.txt", has_kept_lamp) and saved_in("plot") == before
    }
  })
}

test "a rig.txt that can't be read as a rig is spared just if it says `kept`" with scenarios {
  word = each("kept", "KEPT", "Kept", "bolted")
  contents = each(
    concat(["hung Pin: bar Gone, position 4, circuit A, pan 0, tilt 8, {word}"]),
    concat(["# The cross is {word}.\nhung Pin: bar Front, position 8"]),
    concat(["# {word} for the cross.\nhung Pin: bar Balcony, position 4\n"]),
    concat(["hung Pin: bar Front, position 4, tilt 8{word}"]),
    concat([[u8(0xe9)], " {word}"]),                                               // Latin-1
    concat([[u8(0xff), 0xfe], word.bytes.flat_map(byte => concat([[byte, 0]]))]),  // UTF-16
  )

  with_venue(room + pulpit_and_pins, () => {
    write_file("plot/rig.txt", contents)
    before = saved_in("plot")
    outcome = run_command("venue.txt plot")
    if word == "bolted" {
      expect outcome == run_command("venue.txt fresh") and saved_in("plot") == saved_in("fresh")
    } else {
      expect outcome == refusal("plot/rig.txt", has_kept_lamp) and saved_in("plot") == before
    }
  })
}

test "a sound rig.txt with `kept` only in a comment is replaced" with scenarios {
  with_venue(room + pulpit_and_pins, () => {
    write_file("plot/rig.txt", "# {cross}")
    expect run_command("venue.txt plot") == run_command("venue.txt fresh")
    expect saved_in("plot") == saved_in("fresh")
  })
}

test "a rig.txt that can't be opened isn't replaced" with scenarios {
  with_venue(room + pulpit_and_pins, () => {
    write_file("plot/rig.txt", cross)
    main_host().edit_disk(disk => disk.denied = ["plot/rig.txt"])
    expect run_command("venue.txt plot").exit_code == 3
    expect read_file("plot/rig.txt") == cross
  })
}

test "a plain run doesn't lose a kept lamp that another run is just saving" with scenarios {
  (plain, keeping) = ("venue.txt plot", "venue.txt plot --from up.txt")
  (first, second) = each((plain, keeping), (keeping, plain))
  with_venue(room + pulpit_and_pins, () => {
    write_file("up.txt", cross)
    check_concurrent(first, second)
  })
}
