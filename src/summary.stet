// What the command prints about a plot.
import ./plot { Plot }
import ./shortfall { shortfalls }
import ./work { Job, Work }

pub fn headline(plot: Plot) -> Text {
  spots = plot.venue.spots.size
  lit = spots - plot.short_spots().size
  lamps = plot.fixtures.count(fixture => fixture.role is :light(_, _, _)).with_noun("lamp", "lamps")
  "{lit} of {spots.with_noun("spot", "spots")} lit from both sides, with {lamps}."
}

pub fn summary(plot: Plot) -> Text {
  var text = "{headline(plot)}\n"
  for short in shortfalls(plot) {
    for reason in short.reasons { text += "{short.spot.name}: {reason}\n" }
  }

  for index, circuit in plot.venue.circuits {
    text += "Circuit {circuit.name}: {plot.load(index)} of {circuit.watts} W\n"
  }

  text
}

pub fn work_line(work: Work) -> Text {
  "Work: {Job.all.map(job => "{work.count(job)} to {job.verb}").join(", ")}.\n"
}
