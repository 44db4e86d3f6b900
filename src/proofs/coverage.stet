// Why a cone that's wide enough at the face lights the whole disc around it.
part of coverage

proof fn wide_cone_lights_disc(aim: Aim, width: Int, sine_squared: Billionths) {
  require is_wide_enough(aim, width, sine_squared)
  claim lights_disc(aim, width, sine_squared)

  axis = ray(aim.from, aim.to)
  prove every parts: Int, x: Int, y: Int, z: Int {
    if is_on_disc(Ray { x, y, z }, parts, axis, width) {
      is_in_cone(ray_to_disc(Ray { x, y, z }, parts, axis), axis, sine_squared)
    }
  } by {
    point_is_lit(Ray { x, y, z }, parts, axis, width, sine_squared)
  }
}

proof fn point_is_lit(offset: Ray, parts: Int, axis: Ray, width: Int, sine_squared: Billionths) {
  require is_on_disc(offset, parts, axis, width)
  require 4 * inner(axis, axis) * sine_squared >= width * width * (billion - sine_squared)
  claim is_in_cone(ray_to_disc(offset, parts, axis), axis, sine_squared)

  direction = ray_to_disc(offset, parts, axis)
  aa = inner(axis, axis)
  oo = inner(offset, offset)

  // The offset is square to the axis, so it adds only to the length.
  prove inner(direction, axis) == parts * aa
  prove inner(direction, direction) == parts * parts * aa + oo
  nearer_is_narrower(aa, oo, parts, width, sine_squared)
}

// `aa` and `oo` are the squared lengths of the axis and the offset.
proof fn nearer_is_narrower(aa: Int, oo: Int, parts: Int, width: Int, sine_squared: Billionths) {
  require aa >= 0, 4 * oo <= width * width * parts * parts
  require 4 * aa * sine_squared >= width * width * (billion - sine_squared)
  claim (parts * aa) * (parts * aa) * billion
    >= (parts * parts * aa + oo) * aa * (billion - sine_squared)

  prove 4 * oo * (billion - sine_squared)
    <= width * width * parts * parts * (billion - sine_squared)
}
