// The lamps that light spots, as the tests and their models see them.
import ./plot { Light, Plot }

// In the order that they were hung.
pub fn lights_of(plot: Plot) -> List<Light> { plot.lights }
