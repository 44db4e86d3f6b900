import vectors { vec3 }
import ./drawing { Shape, are_near, check_grid, check_outline, with_class }
import ./lights { lights_of }
import ./optics { cone_of, place }
import ./samples
import ./search { plan }

test "every light has its beam, and everything is labeled" {
  svg = draw_side_view(plan(samples.christmas()))
  expect svg.count(`class="beam left"`) == 7 and svg.count(`class="beam right"`) == 7
  expect svg.contains(`warning">Angel</text>`) and svg.contains(`bold">Pulpit</text>`)
  expect svg.contains(">House truss</text>") and svg.contains(">Lyrics</text>")
}

test "any venue can be drawn" (seed: u32) {
  expect not draw_side_view(plan(samples.cramped(seed))).contains("NaN")
}

test "the side view measures true at its stated scale" {
  faces = drawing.face_centers(measure(plan(samples.two_faces())))
  expect are_near([faces[1] - faces[0]], [vec2(3.0, 1.0)])
}

fn measure(plot: Plot) -> List<Shape> {
  drawing.measured(draw_side_view(plot), plot.venue.unit, vec2(0.0, 0.0))
}

fn depth_and_height(point: Point) -> Flat { vec2(place(point).y, place(point).z) }

// Beams are cut off at the box around the stage, the bars, the screens and the faces.
fn box_around(venue: Venue) -> (Flat, Flat) {
  var low = vec2(0.0, 0.0), high = vec2(F64(venue.stage.depth) / 1000.0, 0.0)
  for point in venue.bars.flat_map(bar => [bar.from, bar.to])
      + venue.screens.flat_map(screen => [screen.low, screen.high])
      + venue.spots.map(spot => spot.face) {
    low = low.min(depth_and_height(point))
    high = high.max(depth_and_height(point))
  }

  (low, high)
}

test "each drawn beam is what its own lamp's cone covers from the side" (seed: u32) {
  plot = samples.any_plot(seed)
  (low, high) = box_around(plot.venue)
  beams = drawing.beams(measure(plot), "beam")
  expect beams.size == lights_of(plot).size
  for index, light in lights_of(plot) {
    (beam, cone) = (beams[index], cone_of(plot.venue, light))
    expect beam.side == light.side.name
    expect are_near(beam.line, [vec2(cone.lamp.y, cone.lamp.z), vec2(cone.face.y, cone.face.z)])
    check_outline(beam.outline, low, high, at => {
      cone.degrees_from_line(vec3(-50_000.0, at.x, at.y), vec3(50_000.0, at.x, at.y))
    })
  }
}

test "the room, the lamps and the people are drawn at their depths and heights" (seed: u32) {
  plot = samples.any_plot(seed)
  venue = plot.venue
  drawn = measure(plot)
  check_grid(drawn)

  floor = with_class(drawn, "stage")[0].points[..2]
  expect are_near(floor, [vec2(0.0, 0.0), vec2(F64(venue.stage.depth) / 1000.0, 0.0)])
  expect are_near(
    with_class(drawn, "bar").flat_map(shape => shape.points),
    venue.bars.flat_map(bar => [bar.from, bar.to]).map(depth_and_height),
  )

  screens = with_class(drawn, "screen").filter(shape => shape.tag == "polygon")
  expect screens.size == venue.screens.size
  for index, screen in venue.screens {
    (low, high) = (depth_and_height(screen.low), depth_and_height(screen.high))
    expect are_near(screens[index].points, [low, vec2(high.x, low.y), high, vec2(low.x, high.y)])
  }

  lamps = drawing.lamps(drawn)
  expect lamps.size == lights_of(plot).size
  for index, light in lights_of(plot) {
    at = depth_and_height(venue.positions[light.position].at)
    toward = (depth_and_height(venue.spots[light.spot].face) - at).normalize_or_zero()
    expect lamps[index].side == light.side.name and are_near([lamps[index].center], [at])
    expect lamps[index].heading.normalize_or_zero().dot(toward) > 0.999
  }

  people = with_class(drawn, "person").filter(shape => shape.tag == "line")
  expect people.size == venue.spots.size
  for index, spot in venue.spots {
    face = depth_and_height(spot.face)
    is_short = lights_of(plot).count(light => light.spot == index) < 2
    expect are_near(people[index].points, [face, vec2(face.x, 0.0)])
    expect people[index].class.contains("short") == is_short
  }
}

test "each name is beside its own face, and nothing is off the page" (seed: u32) {
  plot = samples.any_plot(seed)
  svg = draw_side_view(plot)
  drawing.check_spot_labels(svg, plot.venue.spots)
  expect drawing.is_all_on_page(svg)
}

test "idle lamps are drawn without beams" {
  drawn = measure(samples.with_idle_lamps())
  [aimed, unknown] = drawing.lamps(drawn).filter(lamp => lamp.side == "idle") else panic("not two")
  expect are_near([aimed.center, unknown.center], [vec2(-10.0, 18.0), vec2(-10.0, 18.0)])
  expect are_near([aimed.heading.normalize_or_zero()], [vec2(0.447, -0.894)])
  expect drawing.beams(drawn, "beam").size == 2
}

test "a kept lamp shows around the other lamps on its bar, and hides none of them" {
  plot = samples.with_kept_lamp()
  drawn = measure(plot)
  lamps = drawing.lamps(drawn)
  expect lamps.map(lamp => lamp.side) == ["kept", "idle", "idle", "left", "right"]
  expect are_near(
    [lamps[0].center, lamps[0].heading.normalize_or_zero()],
    [vec2(-10.0, 18.0), vec2(0.447, 0.894)],
  )

  square = with_class(drawn, "square")[0].points
  expect are_near([square[0].mix(square[2], 0.5)], [lamps[0].center])
  expect square[2].x - square[0].x > 2.5 * with_class(drawn, "left")[1].radius
  expect drawing.beams(drawn, "beam").size == 2 and draw_side_view(plot).contains(">Kept lamp:")
  expect not draw_side_view(samples.with_idle_lamps()).lower_ascii().contains("kept")
}
