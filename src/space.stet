// Places in the room. As the congregation sees it, x runs right from the center line, y runs back
// from the stage's front edge, and z runs up from the stage's floor.
//
// Lengths are whole thousandths of the venue's unit, so that rules about them can be exact.
import vectors { Vec3, vec3 }

pub const steps_per_unit = 1000
pub const max_units = 1000

pub type Length = Int where -max_units * steps_per_unit <= it <= max_units * steps_per_unit
pub data Point { x: Length, y: Length, z: Length }

pub const origin = Point { x: 0, y: 0, z: 0 }

pub table Unit | symbol: Str | millimeters: F64 | usual_face_height: Length | usual_width: Length {
  feet         | "ft"        | 304.8            | 5500                      | 3000
  meters       | "m"         | 1000.0           | 1650                      | 900
}

pub fn in_units(length: Int) -> F64 { F64(length) / F64(steps_per_unit) }

pub fn Point.in_units(self) -> Vec3<F64> { vec3(in_units(@x), in_units(@y), in_units(@z)) }

// Whether `length` is the whole number that's nearest to `step / gaps` of the way from `first` to
// `last`. A tie goes up, so the answer depends only on that place, and not on the ends.
spec fn is_nearest(length: Int, first: Int, last: Int, step: Int, gaps: Int) -> Bool {
  -gaps < 2 * (length * gaps - (first * gaps + (last - first) * step)) <= gaps
}

// Returns `count` evenly spaced points from `first` to `last`. A single point goes in the middle.
pub fn spread(first: Point, last: Point, count: Size) -> List<Point> {
  // So where two bars have a position in one place, their points are equal.
  claim result.size == count
  claim every index, point in result {
    (step, gaps) = if count == 1 { (1, 2) } else { (index, count - 1) }
    is_nearest(point.x, first.x, last.x, step, gaps)
      and is_nearest(point.y, first.y, last.y, step, gaps)
      and is_nearest(point.z, first.z, last.z, step, gaps)
  }

  gaps = if count == 1 { 2 } else { count - 1 }
  List.filled_by(count, index => {
    step = if count == 1 { 1 } else { index }
    Point {
      x: part_way(first.x, last.x, step, gaps),
      y: part_way(first.y, last.y, step, gaps),
      z: part_way(first.z, last.z, step, gaps),
    }
  })
}

fn part_way(first: Length, last: Length, step: Size, gaps: Size) -> Length {
  first + (2 * (last - first) * step + gaps).floor_div(2 * gaps)
}

test "points are spread evenly, and a single one is in the middle" {
  first = Point { x: -3000, y: 0, z: 9 }
  last = Point { x: 3000, y: 900, z: 9 }
  expect spread(first, last, 1) == [Point { x: 0, y: 450, z: 9 }]
  expect spread(first, last, 4)
    == [first, Point { x: -1000, y: 300, z: 9 }, Point { x: 1000, y: 600, z: 9 }, last]
}
