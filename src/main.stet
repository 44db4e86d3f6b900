// lightplot VENUE
import cli
import io
import system
import ./search { plan }
import ./summary { summary }
import ./venue_file { read_venue }

// Works out where to hang and aim a church's stage lights.
data Options { venue: cli.File }

Options is cli.Cli { venue as "VENUE" }

fn report_error(exit_code: u8, message: Str) -> u8 {
  io.report(exit_code, "lightplot: {system.unquoted_line(message)}")
}

fn main() -> u8 {
  options = cli.read<Options>("lightplot") catch e { return cli.report(e) }
  text = io.read_text(options.venue.path()) catch e { return report_error(2, "{e}") }
  venue = read_venue(text) catch e { return report_error(1, "{e}") }
  io.write_stdout(summary(plan(venue))) catch e { return report_error(3, "{e}") }
  0
}
