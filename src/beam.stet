// A lamp's cone of light, and whether it comes at a face from a good angle.
import vectors { Vec3 }
import ./space { Point }
import ./venue { BeamDegrees, Side }

// Nearer to straight ahead than this, a lamp leaves the side of the face dark.
pub const min_pan = 10.0

// A lower lamp dazzles, and a higher one leaves the eyes in shadow.
pub const min_tilt = 15.0
pub const max_tilt = 70.0

// The line from a lamp to a face.
pub data Aim { from: Point, to: Point }

// A cone around an aim. It doesn't stop at the face.
pub data Beam { aim: Aim, degrees: BeamDegrees }

pub fn Aim.offset(self) -> Vec3<F64> { @to.in_units() - @from.in_units() }

pub fn Aim.throw(self) -> F64 { @offset().length() }

// Degrees to the right of straight at the back wall.
pub fn Aim.pan(self) -> F64 { @offset().x.atan2(@offset().y).to_degrees() }

// Degrees below level.
pub fn Aim.tilt(self) -> F64 { (-@offset().z).atan2(@offset().xy().length()).to_degrees() }

pub fn Aim.lights_side(self, side: Side) -> Bool {
  is_on_side = match side {
    :left => @from.x < @to.x
    :right => @from.x > @to.x
  }

  is_on_side
    and @from.y <= @to.y
    and @from.z > @to.z
    and @pan().abs() >= min_pan
    and min_tilt <= @tilt() <= max_tilt
}

// The angle from the axis to the edge, in radians.
pub fn Beam.half_angle(self) -> F64 { (@degrees / 2.0).to_radians() }

pub fn Beam.width_at_face(self) -> F64 { 2.0 * @aim.throw() * @half_angle().tan() }
