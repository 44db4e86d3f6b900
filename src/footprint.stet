// The shapes that a beam makes in the drawings, as convex polygons in the venue's unit.
//
// Each starts as a rectangle and is trimmed by planes that touch the cone. That also works for a
// beam whose top edge never comes down, where there'd be no ellipse to draw.
import math { tau }
import vectors { Vec2, Vec3, vec2 }
import ./beam { Beam }
import ./space { in_units }
import ./venue { Stage }

const planes_around_cone = 120

pub type Flat = Vec2<F64>
pub data Area { low: Flat, high: Flat }

pub fn Area.corners(self) -> List<Flat> {
  [@low, vec2(@high.x, @low.y), @high, vec2(@low.x, @high.y)]
}

pub fn floor_of(stage: Stage) -> Area {
  half_width = in_units(stage.width) / 2.0
  Area { low: vec2(-half_width, 0.0), high: vec2(half_width, in_units(stage.depth)) }
}

// The part of the stage's floor that the beam lights. It's empty if the beam misses the stage.
pub fn pool(beam: Beam, stage: Stage) -> List<Flat> {
  lamp = beam.aim.from.in_units()
  axis = beam.aim.offset().normalize() else panic("a lamp is never at the face")
  across = axis.unit_perpendicular() else panic("the axis has a length")
  up = axis.cross(across)

  var outline = floor_of(stage).corners()
  for plane in 0..planes_around_cone {
    turn = tau * F64(plane) / F64(planes_around_cone)
    outward = across.scale(turn.cos()) + up.scale(turn.sin())
    inward = axis.scale(beam.half_angle().sin()) - outward.scale(beam.half_angle().cos())
    outline = trim(outline, corner => inward.dot(Vec3.of(corner, 0.0) - lamp))
  }

  outline
}

// The part of `area` that the beam covers when it's seen from the side, as (y, z) points.
pub fn silhouette(beam: Beam, area: Area) -> List<Flat> {
  from = beam.aim.from.in_units()
  lamp = vec2(from.y, from.z)
  axis = vec2(beam.aim.offset().y, beam.aim.offset().z).scale(1.0 / beam.aim.throw())

  // A beam looks wider as it turns toward the viewer, and fills the view once it shines on them.
  sine = beam.half_angle().sin() / axis.length()
  var outline = area.corners()
  if sine >= 1.0 { return outline }

  for turn in [-1.0, 1.0] {
    inward = axis.scale(sine) + axis.perpendicular().scale(turn * (1.0 - sine * sine).sqrt())
    outline = trim(outline, corner => inward.dot(corner - lamp))
  }

  outline
}

// Keeps the part of a convex polygon where the linear function `depth` isn't negative.
fn trim(polygon: [Flat], depth: fn(Flat) -> F64) -> List<Flat> {
  var kept = List<Flat>()
  for index, start in polygon {
    end = polygon[(index + 1) % polygon.size]
    (start_depth, end_depth) = (depth(start), depth(end))
    if start_depth >= 0.0 { kept.push(start) }
    if (start_depth >= 0.0) != (end_depth >= 0.0) {
      kept.push(start.mix(end, start_depth / (start_depth - end_depth)))
    }
  }

  kept
}
