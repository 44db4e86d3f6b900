import ./samples
import ./search { plan }

test "just the spots that lack a side are named, above the drawing and in it" (seed: u32) {
  plot = plan(samples.cramped(seed))
  svg = draw_plan(plot)
  (above, drawing) = svg.cut_text(`class="stage"`)
  for index, spot in plot.venue.spots {
    is_short = plot.lights.count(light => light.spot == index) < 2
    expect above.contains(">{spot.name}</text>") == is_short
    expect (drawing else "").contains("warning\">{spot.name}</text>") == is_short
  }
}

test "every light has its pool, and everything is labeled" {
  plot = plan(samples.christmas())
  svg = draw_plan(plot)
  expect svg.count(`class="pool left"`) == 7 and svg.count(`class="pool right"`) == 7
  for name in ["House truss", "Lyrics", "Pulpit", "LED spot", "4 of 4 hung"] {
    expect svg.contains(">{name}</text>")
  }
}

test "the plan measures true at its stated scale" {
  expect samples.measure_faces(draw_plan(plan(samples.two_faces()))) == (2.0, 3.0)
}
