// A slow, plain model of a lamp's light. It shares no geometry with the program, so that a slip
// there can't change both.
import vectors { Vec3, vec3 }
import ./lights { Light }
import ./rig { Angles }
import ./space { Point }
import ./venue { Screen, Venue }

// Places are in the venue's unit, and `degrees` is the whole angle.
pub data Cone { lamp: Vec3<F64>, face: Vec3<F64>, degrees: F64 }

pub fn place(point: Point) -> Vec3<F64> {
  vec3(F64(point.x), F64(point.y), F64(point.z)).scale(0.001)
}

pub fn cone_of(venue: Venue, light: Light) -> Cone {
  Cone {
    lamp: place(venue.positions[light.position].at),
    face: place(venue.spots[light.spot].face),
    degrees: venue.lamps[light.lamp].beam,
  }
}

// A lamp that's set by its angles. It starts out level and facing the back wall, and is tilted and
// then panned.
pub fn cone_along(lamp: Point, angles: Angles, degrees: F64) -> Cone {
  (pan, tilt) = (F64(angles.pan).to_radians() / 100.0, F64(angles.tilt).to_radians() / 100.0)
  ahead = vec3(0.0, 1.0, 0.0).scale(pan.cos()) + vec3(1.0, 0.0, 0.0).scale(pan.sin())
  toward = ahead.scale(tilt.cos()) + vec3(0.0, 0.0, -1.0).scale(tilt.sin())
  Cone { lamp: place(lamp), face: place(lamp) + toward, degrees }
}

pub fn Cone.throw(self) -> F64 { (@face - @lamp).length() }

pub fn Cone.width_at_face(self) -> F64 {
  angle = @degrees.to_radians()
  2.0 * @throw() * angle.sin() / (1.0 + angle.cos())
}

// How many degrees outside the cone a place is. It's negative inside.
pub fn Cone.degrees_outside(self, target: Vec3<F64>) -> F64 {
  cosine = (target - @lamp).normalize_or_zero().dot((@face - @lamp).normalize_or_zero())
  cosine.clamp(-1.0, 1.0).acos().to_degrees() - @degrees / 2.0
}

// The same for the nearest place on a line. It tries 21 places, and zooms in on the best.
pub fn Cone.degrees_from_line(self, start: Vec3<F64>, end: Vec3<F64>) -> F64 {
  var low = start, high = end
  for _ in 0..7 {
    places = List.filled_by(21, step => low.mix(high, F64(step) / 20.0))
    best = places.find_min_by(each => @degrees_outside(each)) else panic("there are 21")
    low = places[max(best - 1, 0)]
    high = places[min(best + 1, 20)]
  }

  @degrees_outside(low)
}

// The same for a screen. Its nearest place is on an edge, unless the axis goes through it.
pub fn Cone.degrees_from_screen(self, screen: Screen) -> F64 {
  (low, high) = (place(screen.low), place(screen.high))
  axis = @face - @lamp
  across = (high - low).xy()
  throws = across.cross((low - @lamp).xy()) / across.cross(axis.xy())
  hit = @lamp + axis.scale(throws)
  fraction = (hit - low).xy().dot(across) / across.dot(across)
  if throws > 0.0 and 0.0 <= fraction <= 1.0 and low.z <= hit.z <= high.z { return -@degrees / 2.0 }

  corners = [low, vec3(high.x, high.y, low.z), high, vec3(low.x, low.y, high.z)]
  var least = 180.0
  for index, start in corners {
    least = min(least, @degrees_from_line(start, corners[(index + 1) % 4]))
  }

  least
}

test "the model measures to an edge between two corners" {
  cone = Cone { lamp: vec3(0.0, 0.0, 10.0), face: vec3(0.0, 5.0, 10.0), degrees: 60.0 }
  high = Point { x: 37_000, y: 10_000, z: 30_000 }
  above = Screen { name: "A", low: Point { x: -50_000, y: 10_000, z: 20_000 }, high }
  expect cone.degrees_from_screen(above).is_near(15.0, 1e-6)
  expect cone.degrees_from_screen(Screen { ..above, low: Point { ..above.low, z: 0 } }) == -30.0
}
