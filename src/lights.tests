// The lamps that light spots, as the tests and their models see them.
import ./plot { Fixture, Plot, Role }
import ./venue { Side }

// A fixture whose role is known to be a light, so that a test can name each part directly.
pub data Light {
  spot: Size,
  side: Side,
  position: Size,
  lamp: Size,
  lamp_number: Size,
  circuit: Size,
}

pub fn Light.fixture(self) -> Fixture {
  role = Role.light(@spot, @side, @circuit)
  Fixture { position: @position, lamp: @lamp, lamp_number: @lamp_number, role }
}

// In the order that they were hung.
pub fn lights_of(plot: Plot) -> List<Light> {
  plot.fixtures.filter_map(fixture => {
    :light(spot, side, circuit) = fixture.role else return none
    Fixture { position, lamp, lamp_number, .. } = fixture
    some(Light { spot, side, position, lamp, lamp_number, circuit })
  })
}
