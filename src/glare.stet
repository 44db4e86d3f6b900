// Decides whether a beam stays off a screen.
//
// A cone misses a rectangle if some plane through the lamp has the cone on one side and the four
// corners on the other. Floating-point code proposes that plane, and whole numbers check it, so
// rounding can reject a beam that only just misses, but can't accept one that hits.
import vectors { Vec3 }
import ./beam { Beam }
import ./cone { Billionths, Ray, billion, inner, is_in_cone, opening, padded_opening, ray }
import ./space { Point, origin }
import ./venue { BeamDegrees, Screen }

part proofs/glare

const normal_length = 10_000_000

// How far the plane is turned back from the screen, in radians, so that it's still clear of the
// corners after it's rounded. This is about 0.006°.
const slack = 0.0001

type Component = Int where -2 * normal_length <= it <= 2 * normal_length
data Vector { x: Component, y: Component, z: Component }

// The direction from `lamp` to the point that's `across / parts` of the way across the screen, and
// `up / parts` of the way up it.
pub spec fn ray_to_screen(lamp: Point, screen: Screen, across: Int, up: Int, parts: Int) -> Ray {
  Ray {
    x: (screen.low.x - lamp.x) * parts + (screen.high.x - screen.low.x) * across,
    y: (screen.low.y - lamp.y) * parts + (screen.high.y - screen.low.y) * across,
    z: (screen.low.z - lamp.z) * parts + (screen.high.z - screen.low.z) * up,
  }
}

// No point of the screen is in the cone, however finely the screen is divided.
pub spec fn stays_dark(screen: Screen, lamp: Point, axis: Ray, sine_squared: Int) -> Bool {
  every parts: Int, across: Int, up: Int {
    if parts > 0 and 0 <= across <= parts and 0 <= up <= parts {
      not is_in_cone(ray_to_screen(lamp, screen, across, up, parts), axis, sine_squared)
    }
  }
}

pub fn misses(beam: Beam, screen: Screen) -> Bool {
  claim if result {
    stays_dark(screen, beam.aim.from, ray(beam.aim.from, beam.aim.to), opening(beam.degrees))
  }

  aim = beam.aim
  normal = propose_plane(aim.from, aim.offset(), screen) else return false
  separates(normal, aim.from, between(aim.from, aim.to), opening(beam.degrees), screen)
}

// The same for a lamp that's aimed at no face. It points the way that `axis` is from the origin, to
// within a millionth of a radian.
pub fn misses_along(lamp: Point, axis: Point, degrees: BeamDegrees, screen: Screen) -> Bool {
  claim if result {
    stays_dark(screen, lamp, ray(origin, axis), padded_opening(degrees))
  }

  normal = propose_plane(lamp, axis.in_units(), screen) else return false
  separates(normal, lamp, between(origin, axis), padded_opening(degrees), screen)
}

// The angle between the beam's edge and the screen, in degrees. It's negative if they overlap.
pub fn clearance(beam: Beam, screen: Screen) -> F64 {
  clearance_along(beam.aim.offset(), beam, screen)
}

// The same, if the lamp is turned to point along `axis`.
pub fn clearance_along(axis: Vec3<F64>, beam: Beam, screen: Screen) -> F64 {
  nearest = nearest_direction(beam.aim.from, axis, screen)
  (angle_between(axis, nearest) - beam.half_angle()).to_degrees()
}

fn separates(
  normal: Vector,
  lamp: Point,
  axis: Vector,
  sine_squared: Billionths,
  screen: Screen,
) -> Bool {
  claim if result { stays_dark(screen, lamp, as_ray(axis), sine_squared) }

  for corner in screen.corners() {
    if dot(normal, between(lamp, corner)) >= 0 { return false }
  }

  along = dot(normal, axis)
  if along <= 0 { return false }
  if along * along * billion <= dot(normal, normal) * dot(axis, axis) * sine_squared {
    return false
  }

  proof plane_shades_screen(as_ray(normal), lamp, as_ray(axis), sine_squared, screen)
  true
}

spec fn as_ray(vector: Vector) -> Ray { Ray { x: vector.x, y: vector.y, z: vector.z } }

fn between(from: Point, to: Point) -> Vector {
  Vector { x: to.x - from.x, y: to.y - from.y, z: to.z - from.z }
}

fn dot(a: Vector, b: Vector) -> i128 { i128(a.x * b.x + a.y * b.y + a.z * b.z) }

// Returns the normal, on the beam's side, of a plane that just clears the screen. There's none if
// the lamp points straight at the screen.
fn propose_plane(lamp: Point, toward: Vec3<F64>, screen: Screen) -> Vector? {
  axis = try toward.normalize()
  nearest = nearest_direction(lamp, toward, screen)
  var touching = axis
  if nearest.dot(axis) > 0.0 {
    outward = try (nearest - axis.scale(nearest.dot(axis))).normalize()
    angle = angle_between(axis, nearest)
    touching = axis.scale(angle.sin()) - outward.scale(angle.cos())
  }

  // Every corner is within 90° of the screen's closest point, so leaning away from that frees them
  // all. Leaning away from `nearest` could swing the plane into a far corner.
  closest = try offset_to_closest(lamp, screen).normalize()
  round_normal(touching - closest.scale(slack))
}

// The shortest way from a lamp to a screen.
fn offset_to_closest(lamp: Point, screen: Screen) -> Vec3<F64> {
  corners = screen.corners().map(corner => corner.in_units() - lamp.in_units())
  var offset = corners[0]
  for edge in [corners[1] - corners[0], corners[3] - corners[0]] {
    along = edge.normalize_or_zero()
    offset = offset + along.scale((-corners[0].dot(along)).clamp(0.0, edge.length()))
  }

  offset
}

fn round_normal(unit: Vec3<F64>) -> Vector? {
  scaled = unit.map(part => (part * F64(normal_length)).round())
  Vector {
    x: try Component.of(try scaled.x.to_int()),
    y: try Component.of(try scaled.y.to_int()),
    z: try Component.of(try scaled.z.to_int()),
  }
}

fn angle_between(a: Vec3<F64>, b: Vec3<F64>) -> F64 { a.cross(b).length().atan2(a.dot(b)) }

// Of the directions from the lamp to the screen, returns the one that's closest to its axis.
fn nearest_direction(lamp: Point, axis: Vec3<F64>, screen: Screen) -> Vec3<F64> {
  corners = screen.corners().map(corner => corner.in_units() - lamp.in_units())

  // The axis goes through the screen if it's on the inner side of all four edges.
  winding = corners[0].cross(corners[1]).dot(corners[2])
  var nearest = corners[0], is_inside = true
  for index, start in corners {
    end = corners[(index + 1) % 4]
    is_inside = is_inside and start.cross(end).dot(axis) * winding > 0.0
    for candidate in [start, turning_point(axis, start, end)] {
      if angle_between(axis, candidate) < angle_between(axis, nearest) { nearest = candidate }
    }
  }

  if is_inside { axis } else { nearest }
}

// Returns the point of an edge where its angle from the axis stops changing, or else its start.
fn turning_point(axis: Vec3<F64>, start: Vec3<F64>, end: Vec3<F64>) -> Vec3<F64> {
  edge = end - start
  fraction = (axis.dot(edge) * start.dot(start) - axis.dot(start) * start.dot(edge))
    / (axis.dot(start) * edge.dot(edge) - axis.dot(edge) * start.dot(edge))
  if 0.0 < fraction < 1.0 { start.mix(end, fraction) } else { start }
}
