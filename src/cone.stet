// A beam's cone in whole numbers, so that claims about what it lights can be exact.
//
// A cone is given by the squared sine of its half angle, in billionths.
import ./space { Point }
import ./venue { BeamDegrees }

pub const billion = 1_000_000_000

pub type Billionths = Int where 0 <= it <= billion
type Sine = F64 where 0.0 <= it <= 1.0

pub spec data Ray { x: Int, y: Int, z: Int }

pub spec fn inner(a: Ray, b: Ray) -> Int { a.x * b.x + a.y * b.y + a.z * b.z }

pub spec fn ray(from: Point, to: Point) -> Ray {
  Ray { x: to.x - from.x, y: to.y - from.y, z: to.z - from.z }
}

// Whether a direction is within the cone's half angle of its axis, by comparing their cosines.
pub spec fn is_in_cone(direction: Ray, axis: Ray, sine_squared: Int) -> Bool {
  inner(direction, axis) >= 0
    and inner(direction, axis) * inner(direction, axis) * billion
      >= inner(direction, direction) * inner(axis, axis) * (billion - sine_squared)
}

// The squared sine that the lamp's degrees give, before it's rounded to whole billionths.
spec fn stated_opening(degrees: BeamDegrees) -> F64 {
  sine = (degrees / 2.0).to_radians().sin()
  sine * sine * 1e9
}

// A cone that's just wider than the lamp's. The margin is far more than the error in `sin`.
pub fn opening(degrees: BeamDegrees) -> Billionths {
  claim 0.5 <= F64(result) - stated_opening(degrees) <= 2.5

  square_above((degrees / 2.0).to_radians().sin())
}

// A cone that's wider than the lamp's even if its axis is off by a millionth of a radian, since a
// squared sine changes no faster than its angle.
pub fn padded_opening(degrees: BeamDegrees) -> Billionths {
  claim (result - opening(degrees)) * 1_000_000 >= billion

  opening(degrees) + billion / 1_000_000
}

// A cone that's just narrower than the lamp's.
pub fn inner_opening(degrees: BeamDegrees) -> Billionths {
  claim 0.5 <= stated_opening(degrees) - F64(result) <= 2.5

  square_below((degrees / 2.0).to_radians().sin())
}

fn square_above(sine: Sine) -> Billionths {
  claim 0.5 <= F64(result) - sine * sine * 1e9 <= 2.5

  (sine * sine * F64(billion) + 1.0).ceil().to_int(0, billion)
    else panic("a beam is narrower than 180°")
}

fn square_below(sine: Sine) -> Billionths {
  claim 0.5 <= sine * sine * 1e9 - F64(result) <= 2.5

  (sine * sine * F64(billion) - 1.0).floor().to_int(0, billion)
    else panic("a beam is wider than 0°")
}
