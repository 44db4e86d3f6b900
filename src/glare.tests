import random
import ./beam { Aim }
import ./optics { Cone, cone_along, place }
import ./rig { Angles }

fn point(x: Int, y: Int, z: Int) -> Point { Point { x: x * 1000, y: y * 1000, z: z * 1000 } }

fn screen_between(low: Point, high: Point) -> Screen { Screen { name: "Words", low, high } }

// It points level, at the back wall.
fn level_beam(degrees: F64) -> Beam {
  Beam { aim: Aim { from: point(0, 0, 10), to: point(0, 5, 10) }, degrees }
}

test "a beam that fits inside a screen hits it, from the front or the back" {
  x = each(-9, 9)
  expect not misses(level_beam(2.0), screen_between(point(x, 20, 0), point(-x, 20, 30)))
}

test "a beam can hit an edge between two corners that it misses" {
  screen = screen_between(point(-50, 10, 20), point(50, 10, 30))  // Its edge is 45° up.
  expect misses(level_beam(89.9), screen) and not misses(level_beam(90.0), screen)
  expect clearance(level_beam(60.0), screen).to_fixed(3) == "15.000"
}

test "a screen that's seen edge on can be hit" {
  expect not misses(level_beam(5.0), screen_between(point(0, 8, 0), point(0, 20, 30)))
  expect misses(level_beam(5.0), screen_between(point(0, 8, 20), point(0, 20, 30)))
}

test "a screen behind the lamp is missed, and one that the lamp touches is hit" {
  expect misses(level_beam(179.0), screen_between(point(-9, -1, 0), point(9, -1, 30)))
  expect not misses(level_beam(1.0), screen_between(point(-9, 0, 0), point(9, 0, 30)))
  expect not misses(level_beam(1.0), screen_between(point(0, 0, 10), point(9, -9, 30)))
}

test "a lamp that's close behind a wide screen can shine past it" {
  screen = screen_between(point(-15, 0, 14), point(15, 0, 20))
  beam = Beam { aim: Aim { from: point(0, 2, 17), to: point(8, 8, 5) }, degrees: 20.0 }
  expect clearance(beam, screen) > 35.0 and misses(beam, screen)
}

test "a screen with no height can be missed" {
  expect misses(level_beam(20.0), screen_between(point(-9, 10, 20), point(9, 10, 20)))
}

test "the largest room doesn't overflow" {
  aim = Aim { from: point(-1000, -1000, 1000), to: point(1000, 1000, -1000) }
  screen = screen_between(point(-1000, 1000, 999), point(-999, 1000, 1000))
  expect misses(Beam { aim, degrees: 100.0 }, screen)
  expect not misses(Beam { aim, degrees: 179.0 }, screen)
}

// The smallest angle from the aim to a grid of points on the screen, in degrees.
fn sampled_angle(aim: Aim, screen: Screen) -> F64 {
  axis = aim.offset().normalize_or_zero()
  low = screen.low.in_units()
  high = screen.high.in_units()
  var cosine = -1.0
  for across in 0..=100 {
    for up in 0..=100 {
      on_screen = Vec3.of(
        low.xy().mix(high.xy(), F64(across) / 100.0),
        low.z + (high.z - low.z) * F64(up) / 100.0,
      )
      cosine = max(cosine, (on_screen - aim.from.in_units()).normalize_or_zero().dot(axis))
    }
  }

  min(cosine, 1.0).acos().to_degrees()
}

// The screen is at least 10 from the lamp, so the grid's points are less than 1.5° apart.
test "the test for glare agrees with a grid of points on the screen" (seed: u64) {
  var rng = random.new(seed)
  aim = Aim {
    from: point(rng.below(41) - 20, -rng.below(10), 10 + rng.below(15)),
    to: point(rng.below(21) - 10, rng.below(21) - 5, rng.below(10)),
  }

  screen = screen_between(
    point(-1 - rng.below(8), 10 + rng.below(8), rng.below(8)),
    point(rng.below(8), 10 + rng.below(8), 8 + rng.below(8)),
  )

  beam = Beam { aim, degrees: F64(1 + rng.below(179)) }
  gap = sampled_angle(aim, screen) - beam.degrees / 2.0
  expect -0.001 < gap - clearance(beam, screen) < 1.0
  if gap <= 0.0 { expect not misses(beam, screen) }
  if gap >= 1.0 { expect misses(beam, screen) }
}

fn any_point(edit rng: random.Rng, reach: Int) -> Point {
  Point {
    x: rng.between(-reach, reach),
    y: rng.between(-reach, reach),
    z: rng.between(-reach, reach),
  }
}

// Whether a lamp is within a thousandth of a screen's diagonal from it, and so may count as a hit.
fn is_against(lamp: Point, screen: Screen) -> Bool {
  (low, high, at) = (place(screen.low), place(screen.high), place(lamp))
  across = (high - low).xy()
  fraction = ((at - low).xy().dot(across) / across.dot(across)).clamp(0.0, 1.0)
  closest = Vec3.of(low.xy() + across.scale(fraction), at.z.clamp(low.z, high.z))
  (closest - at).length() < (high - low).length() / 1000.0
}

// The proof would allow a `misses` that always said no, so this is what keeps good beams in use.
test "a beam that just touches a screen hits it, and one that's 0.01° clear misses" (seed: u64) {
  var rng = random.new(seed)
  reach = [3000, 50_000, 1_000_000][rng.below(3)]
  for _ in 0..20 {
    aim = Aim { from: any_point(edit rng, reach), to: any_point(edit rng, reach) }
    (a, b) = (any_point(edit rng, reach), any_point(edit rng, reach))
    screen = if a.z < b.z { screen_between(a, b) } else { screen_between(b, a) }
    axis = Cone { lamp: place(aim.from), face: place(aim.to), degrees: 0.0 }
    gap = axis.degrees_from_screen(screen)
    expect clearance(Beam { aim, degrees: 2.0 }, screen).is_near(gap - 1.0, 1e-4)

    touching = 2.0 * gap
    if touching <= 179.0 {
      expect not misses(Beam { aim, degrees: max(touching, 1.0) }, screen)
    }

    clear = 2.0 * (gap - 0.01)
    if clear >= 1.0 and not is_against(aim.from, screen) {
      expect misses(Beam { aim, degrees: min(clear, 179.0) }, screen)
    }
  }
}

// Real rooms are square, so a lamp is often in a screen's plane or in line with one of its edges.
// Points that are drawn from a large range never are.
test "a beam that's 0.01° clear misses, even where things line up exactly" (seed: u64) {
  var rng = random.new(seed), points = List<Point>()
  for _ in 0..4 {
    points.push(point(rng.between(-2, 2), rng.between(-2, 2), rng.between(0, 2)))
  }

  aim = Aim { from: points[0], to: points[1] }
  screen = screen_between(points[2], Point { ..points[3], z: points[2].z + points[3].z + 1000 })
  has_width = place(screen.low).xy() != place(screen.high).xy()
  if aim.from == aim.to or not has_width or is_against(aim.from, screen) { return }

  axis = Cone { lamp: place(aim.from), face: place(aim.to), degrees: 0.0 }
  gap = axis.degrees_from_screen(screen)
  expect clearance(Beam { aim, degrees: 2.0 }, screen).is_near(gap - 1.0, 1e-3)

  clear = 2.0 * (gap - 0.01)
  if clear >= 1.0 {
    expect misses(Beam { aim, degrees: min(clear, 179.0) }, screen)
  }
}

test "a lamp at the room's limit can point out of it" {
  (lamp, screen) = (point(1000, 0, 1000), screen_between(point(990, -9, 990), point(990, 9, 1000)))
  (pan, tilt) = each((9000, 0), (0, -9000), (-27_000, 0), (-9000, 18_000))
  expect misses_along(lamp, Angles { pan, tilt }.axis(), 170.0, screen)
  expect not misses_along(lamp, Angles { pan: -9000, tilt: 3000 }.axis(), 1.0, screen)
}

test "a lamp that's set by any angles hits a screen that it touches, and misses if 0.01° clear" (
  seed: u64,
) {
  var rng = random.new(seed)
  reach = [3000, 50_000, 1_000_000][rng.below(3)]
  for _ in 0..20 {
    (lamp, a, b) =
      (any_point(edit rng, reach), any_point(edit rng, reach), any_point(edit rng, reach))
    screen = if a.z < b.z { screen_between(a, b) } else { screen_between(b, a) }
    angles = Angles { pan: rng.between(-40_000, 40_000), tilt: rng.between(-20_000, 20_000) }
    gap = cone_along(lamp, angles, 0.0).degrees_from_screen(screen)

    touching = 2.0 * gap
    if touching <= 179.0 {
      expect not misses_along(lamp, angles.axis(), max(touching, 1.0), screen)
    }

    clear = 2.0 * (gap - 0.01)
    if clear >= 1.0 and not is_against(lamp, screen) {
      expect misses_along(lamp, angles.axis(), min(clear, 179.0), screen)
    }
  }
}

test "a beam that touches a screen hits it, though its rounded axis clears it by 0.00002°" {
  lamp = Point { x: 24_375, y: -486_588, z: -52_126 }
  screen = screen_between(
    Point { x: 122_478, y: 297_883, z: -824_114 },
    Point { x: 10_818, y: -569_083, z: 970_447 },
  )

  angles = Angles { pan: 8562, tilt: -7114 }
  touching = 2.0 * cone_along(lamp, angles, 0.0).degrees_from_screen(screen)
  expect not misses_along(lamp, angles.axis(), touching, screen)
}

test "the narrowest and the widest beams still miss a screen that's 0.01° clear" {
  (degrees, tilt) = each((1.0, -51), (179.0, -8951))
  screen = screen_between(point(-9, 20, 0), point(9, 20, 10))  // Its top is level with the lamp.
  expect misses_along(point(0, 0, 10), Angles { pan: 0, tilt }.axis(), degrees, screen)
}
