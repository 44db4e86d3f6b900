// A slow, plain model of a lamp's light. It shares no geometry with the program, so that a slip
// there can't change both.
import vectors { Vec3, vec3 }
import ./plot { Light }
import ./space { Point }
import ./venue { Venue }

// Places are in the venue's unit, and `degrees` is the whole angle.
pub data Cone { lamp: Vec3<F64>, face: Vec3<F64>, degrees: F64 }

pub fn place(point: Point) -> Vec3<F64> {
  vec3(F64(point.x), F64(point.y), F64(point.z)).scale(0.001)
}

pub fn cone_of(venue: Venue, light: Light) -> Cone {
  Cone {
    lamp: place(venue.positions[light.position].at),
    face: place(venue.spots[light.spot].face),
    degrees: venue.lamps[light.lamp].beam,
  }
}

pub fn Cone.throw(self) -> F64 { (@face - @lamp).length() }

pub fn Cone.width_at_face(self) -> F64 {
  angle = @degrees.to_radians()
  2.0 * @throw() * angle.sin() / (1.0 + angle.cos())
}
