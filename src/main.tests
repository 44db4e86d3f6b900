// Whole plain runs. Saving is in folder.tests, and other topics are in the main_*.tests files.
import random
import server/scenarios { CommandResult, read_file, run_command }
import ./commands { chapel, room, with_venue }
import ./drawing
import ./helvetica
import ./samples

test "a mistake in the venue gives 1, and a file that can't be read gives 2" with scenarios {
  with_venue("units feet", () => {
    expect run_command("venue.txt plot") == CommandResult {
      exit_code: 1,
      stderr: "lightplot: line 1: expected a colon, as in `spot Pulpit: at -9 4`\n",
    }

    expect run_command("x plot")
      == CommandResult { exit_code: 2, stderr: "lightplot: \"x\": no such file or folder\n" }
  })
}

test "a spot's name that's repeated in capitals gives 1, and nothing is saved" with scenarios {
  venue = """
    lamp Profile: beam 26, watts 575, count 4
    lamp Pin: beam 10, watts 150
    circuit A: watts 2400
    screen Lyrics: from -6 19, to 6 19, bottom 10, top 16
    spot Pulpit: at 0 0
    spot PULPIT: at 3 4
    """
  with_venue(room + venue, () => {
    expect run_command("venue.txt out") == CommandResult {
      exit_code: 1,
      stderr: "lightplot: line 9: line 8 already gives this spot\n",
    }

    expect read_file("out/plan.svg") is none and read_file("out/rig.txt") is none
  })
}

test "the summary gives the short spots and each circuit's load" with scenarios {
  with_venue(chapel, () => {
    expect run_command("venue.txt plot") == CommandResult {
      stdout: """
        1 of 2 spots lit from both sides, with 2 lamps.
        Altar: No light from either side: the positions that would do are taken.
        Circuit A: 1000 of 1800 W

        """,
    }
  })
}

test "each drawing of the example is saved under its own name" with scenarios {
  with_venue(samples.christmas_text(), () => {
    expect run_command("venue.txt plot").exit_code == 0
    plot = plan(samples.christmas())
    expect read_file("plot/plan.svg") == draw_plan(plot)
    expect read_file("plot/side.svg") == draw_side_view(plot)
    for bar in 0..5 {
      expect read_file("plot/card-{bar + 1}.svg") == draw_card(plot, bar)
    }
  })
}

// A name has only a few different characters, so that wide and narrow ones don't average out.
fn any_name(edit rng: random.Rng, max_size: Int) -> Text {
  known = helvetica.measured_characters().char_list()
  var few = List<Char>(), name = ""
  for _ in 0..rng.between(1, 3) { few.push(known[rng.below(known.size)]) }
  for _ in 0..rng.between(1, max_size) { name.push_char(few[rng.below(few.size)]) }
  name
}

test "whatever things are named, no text runs into the next or off its page" (seed: u32) {
  var rng = random.new(seed), venue = samples.cramped(seed)
  venue.title = any_name(edit rng, 90)
  for edit bar in venue.bars { bar.name = any_name(edit rng, 90) }
  for edit lamp in venue.lamps { lamp.name = any_name(edit rng, 30) }
  for edit circuit in venue.circuits { circuit.name = any_name(edit rng, 30) }
  for edit screen in venue.screens { screen.name = any_name(edit rng, 60) }
  for edit spot in venue.spots { spot.name = any_name(edit rng, 30) }

  rig = samples.any_rig(venue, edit rng)
  rehung = rehang(venue, rig)
  with_kept = samples.any_rig_with_kept(venue, edit rng)
  around_kept = rehang(venue, with_kept)
  for page in draw_pages(plan(venue))
      + draw_pages(rehung, Work(rig, rehung))
      + draw_pages(around_kept, Work(with_kept, around_kept)) {
    expect drawing.overrunning_texts(page.contents) == []
  }
}
