// The numbers below have 18 decimal places.
const one: i128 = 1_000_000_000_000_000_000
const pi: i128 = 3_141_592_653_589_793_238

// This is (1 - cos angle) / 2, by the cosine's series, and uses no floats.
fn squared_sine_of_half(thousandths_of_degree: Int) -> i128 {
  angle = pi * thousandths_of_degree / 180_000
  square = angle * angle / one
  var term = one, cosine = one
  for n in 1..=20 {
    term = -term * square / one / (2 * n * (2 * n - 1))
    cosine += term
  }

  (one - cosine) / 2
}

test "for every beam width, to a thousandth of a degree, one cone is just wider and one just narrower" {
  for thousandths in 1000..=179_000 {
    degrees = F64(thousandths) / 1000.0
    exact = squared_sine_of_half(thousandths)
    expect billion / 2 < i128(opening(degrees)) * billion - exact < 3 * billion
    expect billion / 2 < exact - i128(inner_opening(degrees)) * billion < 3 * billion
  }
}

test "a beam that's a hair over 60° gets more than 60°, though its sine rounds to a half" {
  expect opening(60.00000000000001) > billion / 4
}
