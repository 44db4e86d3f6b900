// lightplot VENUE FOLDER [--from RIG]
import cli
import io
import system
import ./card { draw_card }
import ./folder { Input, Page, Refusal, card_name, save_pages }
import ./plan_view { draw_plan }
import ./plot { Plot }
import ./rig { Rig, bare_rig }
import ./rig_file { read_rig }
import ./search { plan, rehang }
import ./side_view { draw_side_view }
import ./summary { summary, work_line }
import ./venue { Venue }
import ./venue_file { read_venue }
import ./work { Work }

// Works out where to hang and aim a church's stage lights, and draws the result.
data Options {
  venue: cli.File,   // the bars, lamps, circuits, screens and spots
  folder: cli.File,  // where to save the drawings
  from: cli.File?,   // what's hanging now, to rehang from it with the least work
}

Options is cli.Cli { venue as "VENUE", folder as "FOLDER", from as "--from RIG" }

// What a run saves, and what it prints after the plot's summary.
data Output { plot: Plot, drawings: List<Page>, rig: Rig, last_line: Text = "" }

fn plain_output(venue: Venue) -> Output {
  plot = plan(venue)
  Output { drawings: draw_pages(plot), rig: Work(bare_rig(venue), plot).after, plot }
}

fn rehang_output(venue: Venue, rig: Rig) -> Output {
  plot = rehang(venue, rig)
  work = Work(rig, plot)
  Output { drawings: draw_pages(plot, work), rig: work.after, last_line: work_line(work), plot }
}

fn draw_pages(plot: Plot, work: Work? = none) -> List<Page> {
  var pages: List<Page> = [
    Page { file_name: "plan.svg", contents: draw_plan(plot) },
    Page { file_name: "side.svg", contents: draw_side_view(plot) },
  ]

  for bar in 0..plot.venue.bars.size {
    pages.push(Page { file_name: card_name(bar + 1), contents: draw_card(plot, bar, work) })
  }

  pages
}

fn report_error(exit_code: u8, message: Str) -> u8 {
  io.report(exit_code, "lightplot: {system.unquoted_line(message)}")
}

fn main() -> u8 {
  options = cli.read<Options>("lightplot") catch e { return cli.report(e) }
  text = io.read_text(options.venue.path()) catch e { return report_error(2, "{e}") }
  venue = read_venue(text) catch e { return report_error(1, "{e}") }

  var inputs: List<Input> = [Input { path: options.venue.path(), role: "the venue" }]
  output = if options.from is some(file) {
    rig_text = io.read_text(file.path()) catch e { return report_error(2, "{e}") }
    rig = read_rig(rig_text, venue) catch e { return report_error(1, "rig {e}") }
    inputs.push(Input { path: file.path(), role: "the rig that we're starting from" })
    rehang_output(venue, rig)
  } else {
    plain_output(venue)
  }

  save_pages(options.folder.path(), output.drawings, venue, output.rig, inputs) catch e {
    return match e {
      Refusal(refusal) => report_error(3, "\"{refusal.path}\" {refusal.why}")
      io.Error(error) => report_error(3, "the drawings weren't all saved: {error}")
    }
  }

  report = summary(output.plot) + output.last_line
  io.write_stdout(report) catch e { return report_error(3, "{e}") }
  0
}
