// How much work one light takes. The search adds these up as it goes, where work.stet lists the
// jobs for a finished plot.
import ./choices { Choice }
import ./rig { Rig, spare_watts }
import ./venue { Venue }

// What a light adds to the work, compared with a plot that has none. There every unbolted lamp
// comes down and every bolted one is unplugged, so a light can also save work.
pub data Effort {
  moves: Int = 0,        // Take-downs plus hangs.
  adjustments: Int = 0,  // Re-aims plus replugs.
}

pub Effort is Ordered

pub const new_lamp = Effort { moves: 1 }

// The rig that work is counted from. From bare bars, every light is just a new lamp.
pub type Baseline { places: List<Up?> }

// A lamp that's up. `home` is the circuit that it's plugged into, if that could go on feeding it.
data Up { lamp: Size, circuit: Size?, home: Size? }

pub fn Baseline.new(venue: Venue, rig: Rig) -> Baseline {
  capacity = spare_watts(venue, rig)
  Baseline {
    places: List.filled_by(rig.size, position => {
      hung = try rig[position]
      as_it_is = Choice { position, lamp: hung.lamp, cost: 0 }
      fits = hung.circuit is some(circuit) and as_it_is.fits_on(venue, circuit, capacity)
      some(Up {
        lamp: hung.lamp,
        circuit: hung.circuit,
        home: if fits { hung.circuit } else { none },
      })
    }),
  }
}

// Whether a lamp of this choice's kind hangs at its position already.
pub fn Baseline.is_up(self, choice: Choice) -> Bool { @up_for(choice) is not none }

// The circuit on which this choice needs no replugging, if there's one that could feed it.
pub fn Baseline.home_circuit(self, choice: Choice) -> Size? { @up_for(choice)?.home }

fn Baseline.up_for(self, choice: Choice) -> read Up? {
  up = try @places[choice.position]
  if up.lamp == choice.lamp { up } else { none }
}

// With no `circuit`, it's taken to need replugging.
pub fn Baseline.effort_of(self, choice: Choice, circuit: Size?) -> Effort {
  up = @up_for(choice) else return new_lamp
  var adjustments = if choice.is_aimed { 0 } else { 1 }
  if circuit is none or circuit != up.circuit { adjustments += 1 }
  if not choice.is_bolted { return Effort { moves: -1, adjustments } }
  Effort { adjustments: if up.circuit is none { adjustments } else { adjustments - 1 } }
}

pub fn Baseline.least_effort(self, choice: Choice) -> Effort {
  @effort_of(choice, @home_circuit(choice))
}
