// lightplot VENUE FOLDER [--from RIG]
import cli
import io
import system
import ./card { draw_card, is_card }
import ./plan_view { draw_plan }
import ./plot { Plot }
import ./rig { Rig, bare_rig }
import ./rig_file { could_lose_kept_lamp, read_rig, write_rig }
import ./search { plan, rehang }
import ./side_view { draw_side_view }
import ./summary { summary, work_line }
import ./venue { Venue }
import ./venue_file { read_venue }
import ./work { Work }

// Works out where to hang and aim a church's stage lights, and draws the result.
data Options {
  venue: cli.File,   // the bars, lamps, circuits, screens and spots
  folder: cli.File,  // where to save the drawings
  from: cli.File?,   // what's hanging now, to rehang from it with the least work
}

Options is cli.Cli { venue as "VENUE", folder as "FOLDER", from as "--from RIG" }

data Page { file_name: Text, contents: Text }

// A file that the run has read. `role` is what a message calls it.
data Input { path: Path, role: Text }

// A file in the folder that mustn't be replaced. `why` is the rest of a sentence about it.
data Refusal { path: Text, why: Text }

fn card_name(number: Int) -> Text { "card-{number}.svg" }

fn draw_pages(plot: Plot, work: Work? = none) -> List<Page> {
  var pages: List<Page> = [
    Page { file_name: "plan.svg", contents: draw_plan(plot) },
    Page { file_name: "side.svg", contents: draw_side_view(plot) },
  ]

  for bar in 0..plot.venue.bars.size {
    pages.push(Page { file_name: card_name(bar + 1), contents: draw_card(plot, bar, work) })
  }

  pages
}

fn is_card_name(name: Str) -> Bool {
  name.trim_prefix("card-").trim_suffix(".svg").to_int() is some(number)
    and number >= 1
    and name == card_name(number)
}

// A file of the church's own can have a card's name too.
fn is_old_card(folder: Path, name: Str) -> Bool {
  path: Path = "{folder}/{name}"
  is_card_name(name) and io.stat(path)?.kind == :file and is_card(io.read(path))
}

fn path_in(folder: Path, name: Str) -> Path { "{folder}/{name}" }

fn refuse_inputs(path: Path, inputs: [Input]) {
  claim if succeeds {
    every input in inputs { io.is_same_file(path, input.path) returned false }
  }

  for input in inputs {
    if io.is_same_file(path, input.path) {
      why = "is {input.role}, so nothing was saved. Use another folder."
      fail Refusal { path: path.display(), why }
    }
  }
}

fn refuse_losing_kept_lamp(path: Path, venue: Venue, rig: Rig) {
  if io.stat(path)?.kind == :file and could_lose_kept_lamp(io.read(path), venue, rig) {
    why = "has a kept lamp that this run could lose, so nothing was saved. "
      + "To keep it, use --from with that file, and save in another folder."
    fail Refusal { path: path.display(), why }
  }
}

const rig_name = "rig.txt"

fn save_pages(folder: Path, drawings: [Page], venue: Venue, rig: Rig, inputs: [Input]) {
  // Nothing is removed or replaced until it has been told apart from the venue and RIG.
  claim before io.remove(removed, _) { refuse_inputs(removed, inputs) returned _ }
  claim before io.save(saved, _, _) { refuse_inputs(saved, inputs) returned _ }

  // Nor until the folder's own rig has been checked for kept lamps.
  claim before io.remove(_, _) {
    refuse_losing_kept_lamp(path_in(folder, rig_name)) returned _
  }

  claim before io.save(_, _, _) {
    refuse_losing_kept_lamp(path_in(folder, rig_name)) returned _
  }

  pages = drawings + [Page { file_name: rig_name, contents: write_rig(venue, rig) }]
  io.make_folders(folder)
  _lock = io.lock("{folder}/")  // Cards from two runs could hang one lamp twice.

  old_cards = io.list_names(folder).filter(name => is_old_card(folder, name))
  replaced = old_cards + pages.map(page => page.file_name)
  for at, name in replaced {
    invariant every passed in replaced[..at] {
      refuse_inputs(path_in(folder, passed), inputs) returned _
    }

    refuse_inputs(path_in(folder, name), inputs)
  }

  refuse_losing_kept_lamp(path_in(folder, rig_name), venue, rig)

  // The old drawings all go first, so that a run that stops partway doesn't leave a mix of plots.
  for name in replaced { io.remove(path_in(folder, name)) }
  for page in pages { io.save(path_in(folder, page.file_name), page.contents) }
}

fn report_error(exit_code: u8, message: Str) -> u8 {
  io.report(exit_code, "lightplot: {system.unquoted_line(message)}")
}

fn main() -> u8 {
  options = cli.read<Options>("lightplot") catch e { return cli.report(e) }
  text = io.read_text(options.venue.path()) catch e { return report_error(2, "{e}") }
  venue = read_venue(text) catch e { return report_error(1, "{e}") }

  var rig = bare_rig(venue)
  var inputs: List<Input> = [Input { path: options.venue.path(), role: "the venue" }]
  if options.from is some(file) {
    rig_text = io.read_text(file.path()) catch e { return report_error(2, "{e}") }
    rig = read_rig(rig_text, venue) catch e { return report_error(1, "rig {e}") }
    inputs.push(Input { path: file.path(), role: "the rig that we're starting from" })
  }

  is_rehang = options.from is not none
  plot = if is_rehang { rehang(venue, rig) } else { plan(venue) }
  work = Work(rig, plot)
  drawings = draw_pages(plot, if is_rehang { work } else { none })
  save_pages(options.folder.path(), drawings, venue, work.after, inputs) catch e {
    return match e {
      Refusal(refusal) => report_error(3, "\"{refusal.path}\" {refusal.why}")
      io.Error(error) => report_error(3, "the drawings weren't all saved: {error}")
    }
  }

  report = summary(plot) + if is_rehang { work_line(work) } else { "" }
  io.write_stdout(report) catch e { return report_error(3, "{e}") }
  0
}
