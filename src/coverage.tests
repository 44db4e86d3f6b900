import random
import ./optics { Cone, place }
import ./space { Point }

const face = Point { x: 0, y: 0, z: 5000 }

test "a beam covers a spot if it's as wide as the spot at the face" {
  aim = Aim { from: Point { x: -6000, y: 0, z: 13_000 }, to: face }
  beam = Beam { aim, degrees: 30.0 }  // 2 * 10 * tan 15° is 5.3590.
  expect covers(beam, 5358) and not covers(beam, 5360)
}

test "a beam covers all but 0.002% of its width, and no more than its width" (seed: u64) {
  var rng = random.new(seed)
  reach = [20_000, 1_000_000][rng.below(2)]
  from = Point {
    x: rng.between(-reach, reach),
    y: rng.between(-reach, 0),
    z: rng.between(6000, reach),
  }

  beam = Beam { aim: Aim { from, to: face }, degrees: 1.0 + 178.0 * rng.float().powi(3) }
  width =
    1000.0 * Cone { lamp: place(from), face: place(face), degrees: beam.degrees }.width_at_face()
  expect covers(beam, (width * 0.99998).to_int_clamped(0, 1_000_000))
  if Length.of(width.to_int_clamped() + 1) is some(wider) { expect not covers(beam, wider) }
}
