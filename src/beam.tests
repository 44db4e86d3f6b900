const face = Point { x: 0, y: 0, z: 5000 }

fn aim_from(x: Int, y: Int, z: Int) -> Aim {
  Aim { from: Point { x: x * 1000, y: y * 1000, z: z * 1000 }, to: face }
}

test "pan, tilt and throw match a 3-4-5 triangle" {
  aim = aim_from(-3, -4, 10)
  expect aim.pan().to_fixed(2) == "36.87" and aim.tilt().to_fixed(2) == "45.00"
  expect aim.throw().to_fixed(2) == "7.07"
  expect aim_from(3, -4, 10).pan().to_fixed(2) == "-36.87"
}

test "a lamp lights only the side that it's on" {
  expect aim_from(-9, -9, 15).lights_side(:left) and not aim_from(-9, -9, 15).lights_side(:right)
  expect aim_from(9, -9, 15).lights_side(:right) and not aim_from(9, -9, 15).lights_side(:left)
}

test "a lamp can't be behind, straight ahead, too low or too steep" {
  expect aim_from(-9, 0, 15).lights_side(:left) and not aim_from(-9, 1, 15).lights_side(:left)
  expect aim_from(-2, -11, 15).lights_side(:left) and not aim_from(-2, -12, 15).lights_side(:left)
  expect aim_from(-6, -8, 8).lights_side(:left) and not aim_from(-6, -8, 7).lights_side(:left)
  expect aim_from(-6, -8, 32).lights_side(:left) and not aim_from(-6, -8, 33).lights_side(:left)
  expect not aim_from(0, 0, 5).lights_side(each(Side.all))
}
