import ./samples
import ./search { plan }

test "every light has its beam, and everything is labeled" {
  svg = draw_side_view(plan(samples.christmas()))
  expect svg.count(`class="beam left"`) == 7 and svg.count(`class="beam right"`) == 7
  expect svg.contains(`warning">Angel</text>`) and svg.contains(`bold">Pulpit</text>`)
  expect svg.contains(">House truss</text>") and svg.contains(">Lyrics</text>")
}

test "any venue can be drawn" (seed: u32) {
  expect not draw_side_view(plan(samples.cramped(seed))).contains("NaN")
}

test "the side view measures true at its stated scale" {
  expect samples.measure_faces(draw_side_view(plan(samples.two_faces()))) == (3.0, 1.0)
}
