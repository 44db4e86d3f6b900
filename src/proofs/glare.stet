// Why a plane between a cone and a screen's corners keeps the whole screen dark.
part of glare

// The normal is closer to the axis than a right angle, by more than the cone's half angle.
spec fn is_cone_in_front(normal: Ray, axis: Ray, sine_squared: Int) -> Bool {
  inner(normal, axis) > 0
    and inner(normal, axis) * inner(normal, axis) * billion
      > inner(normal, normal) * inner(axis, axis) * sine_squared
}

spec fn are_corners_behind(normal: Ray, lamp: Point, screen: Screen) -> Bool {
  inner(normal, ray_to_screen(lamp, screen, 0, 0, 1)) < 0
    and inner(normal, ray_to_screen(lamp, screen, 1, 0, 1)) < 0
    and inner(normal, ray_to_screen(lamp, screen, 0, 1, 1)) < 0
    and inner(normal, ray_to_screen(lamp, screen, 1, 1, 1)) < 0
}

proof fn plane_shades_screen(
  normal: Ray,
  lamp: Point,
  axis: Ray,
  sine_squared: Int,
  screen: Screen,
) {
  require is_cone_in_front(normal, axis, sine_squared)
  require are_corners_behind(normal, lamp, screen)
  claim stays_dark(screen, lamp, axis, sine_squared)

  prove every parts: Int, across: Int, up: Int {
    if parts > 0 and 0 <= across <= parts and 0 <= up <= parts {
      not is_in_cone(ray_to_screen(lamp, screen, across, up, parts), axis, sine_squared)
    }
  } by {
    screen_is_behind(normal, lamp, screen, across, up, parts)
    behind_is_dark(normal, axis, sine_squared, ray_to_screen(lamp, screen, across, up, parts))
  }
}

proof fn screen_is_behind(
  normal: Ray,
  lamp: Point,
  screen: Screen,
  across: Int,
  up: Int,
  parts: Int,
) {
  require are_corners_behind(normal, lamp, screen)
  require parts > 0, 0 <= across <= parts, 0 <= up <= parts
  claim inner(normal, ray_to_screen(lamp, screen, across, up, parts)) < 0

  corner = inner(normal, ray_to_screen(lamp, screen, 0, 0, 1))
  sideways = inner(normal, ray_to_screen(lamp, screen, 1, 0, 1)) - corner
  upward = inner(normal, ray_to_screen(lamp, screen, 0, 1, 1)) - corner
  prove inner(normal, ray_to_screen(lamp, screen, 1, 1, 1)) == corner + sideways + upward
  prove inner(normal, ray_to_screen(lamp, screen, across, up, parts))
    == corner * parts + sideways * across + upward * up
}

proof fn behind_is_dark(normal: Ray, axis: Ray, sine_squared: Int, direction: Ray) {
  require is_cone_in_front(normal, axis, sine_squared), inner(normal, direction) < 0
  claim not is_in_cone(direction, axis, sine_squared)

  nn = inner(normal, normal)
  aa = inner(axis, axis)
  dd = inner(direction, direction)
  na = inner(normal, axis)
  nd = inner(normal, direction)
  da = inner(direction, axis)
  gram_is_nonnegative(normal, axis, direction)
  prove nn > 0 and aa > 0 and dd > 0
  if da >= 0 { angles_add_up(nn, aa, dd, na, nd, da, sine_squared) }
}

// The Gram determinant of three vectors is the square of their volume.
proof fn gram_is_nonnegative(n: Ray, a: Ray, d: Ray) {
  claim gram(inner(n, n), inner(a, a), inner(d, d), inner(n, a), inner(n, d), inner(d, a)) >= 0

  volume =
    n.x * (a.y * d.z - a.z * d.y) - n.y * (a.x * d.z - a.z * d.x) + n.z * (a.x * d.y - a.y * d.x)
  prove gram(inner(n, n), inner(a, a), inner(d, d), inner(n, a), inner(n, d), inner(d, a))
    == volume * volume
}

spec fn gram(nn: Int, aa: Int, dd: Int, na: Int, nd: Int, da: Int) -> Int {
  nn * aa * dd + 2 * na * nd * da - nn * da * da - aa * nd * nd - dd * na * na
}

// The arguments are the inner products of the normal, the axis and the direction.
proof fn angles_add_up(nn: Int, aa: Int, dd: Int, na: Int, nd: Int, da: Int, sine_squared: Int) {
  require nn > 0, aa > 0, dd > 0, na > 0, nd < 0, da >= 0
  require gram(nn, aa, dd, na, nd, da) >= 0
  require na * na * billion > nn * aa * sine_squared
  claim da * da * billion < dd * aa * (billion - sine_squared)

  // The axis's squared cosines with the normal and with the direction add up to at most 1.
  prove nn * da * da + dd * na * na <= nn * aa * dd
  prove dd * (na * na * billion) > dd * (nn * aa * sine_squared)
}
