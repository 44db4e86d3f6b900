import random
import vectors { vec3 }
import ./beam { Aim }
import ./space { Point }

const stage = Stage { width: 60_000, depth: 40_000 }

fn point(x: Int, y: Int, z: Int) -> Point { Point { x: x * 1000, y: y * 1000, z: z * 1000 } }

fn is_inside(polygon: [Flat], place: Flat) -> Bool {
  for index, start in polygon {
    if (polygon[(index + 1) % polygon.size] - start).cross(place - start) < -1e-9 { return false }
  }

  not polygon.is_empty()
}

fn degrees_off_axis(beam: Beam, place: Vec3<F64>) -> F64 {
  cosine = (place - beam.aim.from.in_units()).normalize_or_zero()
    .dot(beam.aim.offset().normalize_or_zero())
  min(cosine, 1.0).acos().to_degrees()
}

fn any_beam(edit rng: random.Rng) -> Beam {
  aim = Aim {
    from: point(rng.between(-30, 30), rng.between(-20, 10), rng.between(10, 25)),
    to: point(rng.between(-20, 20), rng.between(0, 30), 5),
  }

  Beam { aim, degrees: F64(rng.between(1, 100)) }
}

test "a beam that's 45° down and 30° wide lands from 10 tan 30° to 10 tan 60°" {
  beam = Beam { aim: Aim { from: point(0, 0, 10), to: point(0, 5, 5) }, degrees: 30.0 }
  depths = pool(beam, stage).map(corner => corner.y).sorted_by(y => y)
  expect depths[0].to_fixed(1) == "5.8" and depths[depths.size - 1].to_fixed(1) == "17.3"
}

test "a beam that misses the stage has no pool" {
  beam = Beam { aim: Aim { from: point(0, -30, 10), to: point(0, -25, 5) }, degrees: 30.0 }
  expect pool(beam, stage) == []
}

test "a pool is just the part of the stage that's in the cone" (seed: u64) {
  var rng = random.new(seed)
  beam = any_beam(edit rng)
  outline = pool(beam, stage)
  for _ in 0..200 {
    place = vec2(rng.float() * 80.0 - 40.0, rng.float() * 60.0 - 10.0)
    is_on_stage = place.x.abs() <= 30.0 and 0.0 <= place.y <= 40.0
    outside_by = degrees_off_axis(beam, Vec3.of(place, 0.0)) - beam.degrees / 2.0
    if outside_by.abs() > 0.02 {
      expect is_inside(outline, place) == (is_on_stage and outside_by < 0.0)
    }
  }
}

test "a silhouette has the points that are in the cone at some x" (seed: u64) {
  var rng = random.new(seed)
  beam = any_beam(edit rng)
  outline = silhouette(beam, Area { low: vec2(-20.0, 0.0), high: vec2(40.0, 9.0) })
  for _ in 0..10 {
    place = vec2(rng.float() * 60.0 - 20.0, rng.float() * 9.0)
    from = beam.aim.from.in_units()
    distance = vec2(from.y, from.z) - place
    var outside_by = 180.0
    for step in -450..=450 {
      x = from.x + distance.length() * (F64(step) / 5.0).to_radians().tan()
      outside_by =
        min(outside_by, degrees_off_axis(beam, vec3(x, place.x, place.y)) - beam.degrees / 2.0)
    }

    if outside_by.abs() > 0.2 { expect is_inside(outline, place) == (outside_by < 0.0) }
  }
}
