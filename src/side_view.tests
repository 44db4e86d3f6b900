import ./samples
import ./search { plan }

test "every light has its beam, and everything is labeled" {
  svg = draw_side_view(plan(samples.christmas()))
  expect svg.count(`class="beam left"`) == 7 and svg.count(`class="beam right"`) == 7
  expect svg.contains(`warning">Angel</text>`) and svg.contains(`bold">Pulpit</text>`)
  expect svg.contains(">House truss</text>") and svg.contains(">Lyrics</text>")
}

test "any venue can be drawn" (seed: u32) {
  expect not draw_side_view(plan(samples.cramped(seed))).contains("NaN")
}
