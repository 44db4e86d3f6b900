// Decides whether a beam is wide enough for a spot. Like the test for glare, it's in whole numbers,
// so rounding can reject a beam that only just covers the spot, but can't accept one that doesn't.
import ./beam { Aim, Beam }
import ./cone { Billionths, Ray, billion, inner, inner_opening, is_in_cone, ray }
import ./space { Length }

part proofs/coverage

// Take a disc of this width, which is centered on the face and turned toward the lamp. Every point
// of it is in the cone, however finely it's divided.
pub spec fn lights_disc(aim: Aim, width: Int, sine_squared: Int) -> Bool {
  every parts: Int, x: Int, y: Int, z: Int {
    if is_on_disc(Ray { x, y, z }, parts, ray(aim.from, aim.to), width) {
      is_in_cone(
        ray_to_disc(Ray { x, y, z }, parts, ray(aim.from, aim.to)),
        ray(aim.from, aim.to),
        sine_squared,
      )
    }
  }
}

// Whether the point that's `offset / parts` from the face is on the disc.
pub spec fn is_on_disc(offset: Ray, parts: Int, axis: Ray, width: Int) -> Bool {
  parts > 0
    and inner(offset, axis) == 0
    and 4 * inner(offset, offset) <= width * width * parts * parts
}

// The direction from the lamp to that point.
pub spec fn ray_to_disc(offset: Ray, parts: Int, axis: Ray) -> Ray {
  Ray { x: axis.x * parts + offset.x, y: axis.y * parts + offset.y, z: axis.z * parts + offset.z }
}

// The tangent of the cone's half angle is at least half the width over the throw. Both are squared.
pub spec fn is_wide_enough(aim: Aim, width: Int, sine_squared: Int) -> Bool {
  axis = ray(aim.from, aim.to)
  4 * inner(axis, axis) * sine_squared >= width * width * (billion - sine_squared)
}

pub fn covers(beam: Beam, width: Length) -> Bool {
  claim result == is_wide_enough(beam.aim, width, inner_opening(beam.degrees))
  claim if result { lights_disc(beam.aim, width, inner_opening(beam.degrees)) }

  Aim { from, to } = beam.aim
  throw_squared = (to.x - from.x).pow(2) + (to.y - from.y).pow(2) + (to.z - from.z).pow(2)
  sine_squared = inner_opening(beam.degrees)
  if 4 * i128(throw_squared) * sine_squared < i128(width * width) * (billion - sine_squared) {
    return false
  }

  proof wide_cone_lights_disc(beam.aim, width, sine_squared)
  true
}
