// What the crew has to do to get from the rig that's up to a plot.
import ./beam { Beam }
import ./glare
import ./plot { Fixture, Plot, beam_of }
import ./rig { Angles, Hung, Rig, angles_of, bolted_kind, in_degrees, kept_lamp }
import ./venue { Screen }

// In degrees. The extra billionth is for rounding, so that 45.01 is within 0.01 of 45.
const aim_tolerance = 0.01 + 1e-9

pub table Job | verb: Str {
  take_down   | "take down"
  hang        | "hang"
  re_aim      | "re-aim"
  replug      | "replug"
  leave       | "leave"
}

pub type Work { pub readonly before: Rig, pub readonly after: Rig }
  claim @after.size == @before.size

  // A bolted lamp is still there and still bolted, and no other becomes so.
  claim every position, place in @before { bolted_kind(@after[position]) == bolted_kind(place) }

  // A kept lamp is just as it was, and no other becomes kept.
  claim every position, place in @before { kept_lamp(@after[position]) == kept_lamp(place) }

pub fn Work.new(take before: Rig, plot: Plot) -> Work {
  require before.size == plot.venue.positions.size
  claim result.before == old before

  // The rig that results has the plot's lamps, on the plot's circuits, and no others.
  claim every position, place in result.after { is_as_plotted(place, plot, position) }

  after: Rig = List.filled_by(before.size, position => outcome(before[position], plot, position))
  for position, place in before {
    if bolted_kind(after[position]) != bolted_kind(place) {
      panic("the search proposed a plot that doesn't keep to the bolts")
    }

    if kept_lamp(after[position]) != kept_lamp(place) {
      panic("the search proposed a plot that changes a kept lamp")
    }
  }

  Work { before, after }
}

spec fn is_as_plotted(place: Hung?, plot: Plot, position: Int) -> Bool {
  (every fixture in plot.fixtures {
    if fixture.position == position { place is some(hung) and is_hung_as(hung, fixture) }
  }) and (place is none or (any fixture in plot.fixtures { fixture.position == position }))
}

spec fn is_hung_as(hung: Hung, fixture: Fixture) -> Bool {
  hung.lamp == fixture.lamp and match fixture.role {
    :light(_, _, circuit) => hung.circuit == circuit
    :idle(_) => hung.circuit is none
    :kept(circuit, angles) => hung.circuit == circuit and hung.angles == angles and hung.is_kept
  }
}

// What ends up at a position.
fn outcome(before: Hung?, plot: Plot, position: Int) -> Hung? {
  fixture = try plot.fixture_at(position)
  lamp = fixture.lamp
  match fixture.role {
    :light(spot, _, circuit) => {
      beam = beam_of(plot.venue, fixture, spot)
      var hung = Hung { lamp, circuit, angles: angles_of(beam.aim) }
      if before is some(staying) and staying.lamp == lamp {
        hung.is_bolted = staying.is_bolted

        // Nobody turns this lamp, so it keeps its own angles and not the ideal ones.
        if is_aimed(staying, beam, plot.venue.screens) { hung.angles = staying.angles }
      }

      hung
    }
    :idle(angles) => Hung { lamp, angles, is_bolted: true }
    :kept(circuit, angles) => {
      Hung { lamp, circuit, angles, is_bolted: bolted_kind(before) is not none, is_kept: true }
    }
  }
}

// Whether a lamp casts this beam without being re-aimed.
pub fn is_aimed(hung: Hung, beam: Beam, screens: [Screen]) -> Bool {
  angles = hung.angles else return false
  if (in_degrees(angles.pan) - beam.aim.pan()).abs() > aim_tolerance { return false }
  if (in_degrees(angles.tilt) - beam.aim.tilt()).abs() > aim_tolerance { return false }

  // The first is how a centered beam is saved. One that's a little off could touch a screen.
  angles == angles_of(beam.aim)
    or screens.all(screen => glare.clearance_along(angles.direction(), beam, screen) > 0.0)
}

// The jobs at one position, in the order that they're done.
pub fn Work.jobs(self, position: Size) -> List<Job> {
  // They can be done, and they leave just what's wanted.
  claim leads_to(result, @before[position], @after[position])

  // A bolted lamp never comes down.
  claim if bolted_kind(@before[position]) is not none { not result.has(:take_down) }

  // A kept lamp is never taken down, re-aimed or replugged.
  claim if kept_lamp(@before[position]) is not none { result == [:leave] }

  // No job is needless.
  claim if @before[position] is some(had)
      and @after[position] is some(wanted)
      and had.lamp == wanted.lamp {
    not result.has(:take_down)
      and result.has(:re_aim) == (had.angles != wanted.angles)
      and result.has(:replug) == (had.circuit != wanted.circuit)
      and result.has(:leave) == (had == wanted)
  }

  match (@before[position], @after[position]) {
    (none, none) => []
    (some(_), none) => [:take_down]
    (none, some(_)) => [:hang]
    (some(had), some(wanted)) => {
      if had.lamp != wanted.lamp { return [:take_down, :hang] }

      var jobs = List<Job>()
      if had.angles != wanted.angles { jobs.push(:re_aim) }
      if had.circuit != wanted.circuit { jobs.push(:replug) }
      if jobs.is_empty() { [:leave] } else { jobs }
    }
  }
}

// Whether a crew that does just these jobs turns `before` into `wanted`. It can't bolt or keep a
// lamp, hang one where there's another, or do anything to one that isn't there.
spec fn leads_to(jobs: [Job], before: Hung?, wanted: Hung?) -> Bool {
  if jobs.has(:take_down) and before is none { return false }

  staying = if jobs.has(:take_down) { none } else { before }
  hung = staying else {
    return not (jobs.has(:re_aim) or jobs.has(:replug) or jobs.has(:leave))
      and if jobs.has(:hang) {
        wanted is some(fresh) and not fresh.is_bolted and not fresh.is_kept
      } else {
        wanted is none
      }
  }

  not jobs.has(:hang)
    and wanted is some(goal)
    and goal == Hung {
      ..hung,
      angles: if jobs.has(:re_aim) { goal.angles } else { hung.angles },
      circuit: if jobs.has(:replug) { goal.circuit } else { hung.circuit },
    }
}

// How many lamps have this job.
pub fn Work.count(self, job: Job) -> Int {
  var lamps = 0
  for position in 0..@before.size {
    if @jobs(position).has(job) { lamps += 1 }
  }

  lamps
}
