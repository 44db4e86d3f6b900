import vectors { vec3 }
import ./drawing { Shape, are_near, check_grid, check_outline, with_class }
import ./lights { lights_of }
import ./optics { cone_of, place }
import ./samples
import ./search { plan }

test "just the spots that lack a side are named, above the drawing and in it" (seed: u32) {
  plot = plan(samples.cramped(seed))
  svg = draw_plan(plot)
  (above, drawing) = svg.cut_text(`class="stage"`)
  for index, spot in plot.venue.spots {
    is_short = lights_of(plot).count(light => light.spot == index) < 2
    expect above.contains(">{spot.name}</text>") == is_short
    expect (drawing else "").contains("warning\">{spot.name}</text>") == is_short
  }
}

test "every light has its pool, and everything is labeled" {
  plot = plan(samples.christmas())
  svg = draw_plan(plot)
  expect svg.count(`class="pool left"`) == 7 and svg.count(`class="pool right"`) == 7
  for name in ["House truss", "Lyrics", "Pulpit", "LED spot", "4 of 4 hung"] {
    expect svg.contains(">{name}</text>")
  }
}

test "the plan measures true at its stated scale" {
  faces = drawing.face_centers(measure(plan(samples.two_faces())))
  expect are_near([faces[1] - faces[0]], [vec2(2.0, 3.0)])
}

// The stage's front left and back right corners.
fn stage_of(venue: Venue) -> (Flat, Flat) {
  (width, depth) = (F64(venue.stage.width) / 1000.0, F64(venue.stage.depth) / 1000.0)
  (vec2(-width / 2.0, 0.0), vec2(width / 2.0, depth))
}

fn measure(plot: Plot) -> List<Shape> {
  drawing.measured(draw_plan(plot), plot.venue.unit, stage_of(plot.venue).0)
}

test "each drawn pool is the part of the stage that its own lamp lights" (seed: u32) {
  plot = samples.any_plot(seed)
  (low, high) = stage_of(plot.venue)
  beams = drawing.beams(measure(plot), "pool")
  expect beams.size == lights_of(plot).size
  for index, light in lights_of(plot) {
    (beam, cone) = (beams[index], cone_of(plot.venue, light))
    expect beam.side == light.side.name and are_near(beam.line, [cone.lamp.xy(), cone.face.xy()])
    check_outline(beam.outline, low, high, at => cone.degrees_outside(vec3(at.x, at.y, 0.0)))
  }
}

test "the room, the lamps and the people are drawn where they are" (seed: u32) {
  plot = samples.any_plot(seed)
  venue = plot.venue
  drawn = measure(plot)
  check_grid(drawn)

  (low, high) = stage_of(venue)
  expect are_near(with_class(drawn, "stage")[0].points, [
    low,
    vec2(high.x, low.y),
    high,
    vec2(low.x, high.y),
  ])
  expect are_near(
    with_class(drawn, "bar").flat_map(shape => shape.points),
    venue.bars.flat_map(bar => [place(bar.from).xy(), place(bar.to).xy()]),
  )
  expect are_near(
    with_class(drawn, "empty").flat_map(shape => shape.points),
    venue.positions.map(position => place(position.at).xy()),
  )
  expect are_near(
    with_class(drawn, "screen")
      .filter(shape => shape.tag == "line")
      .flat_map(shape => shape.points),
    venue.screens.flat_map(screen => [place(screen.low).xy(), place(screen.high).xy()]),
  )

  lamps = drawing.lamps(drawn)
  expect lamps.size == lights_of(plot).size
  for index, light in lights_of(plot) {
    (lamp, cone) = (lamps[index], cone_of(venue, light))
    expect lamp.side == light.side.name and are_near([lamp.center], [cone.lamp.xy()])
    expect lamp.number == "{venue.positions[light.position].number}"
    expect lamp.heading.normalize_or_zero().dot((cone.face - cone.lamp).xy().normalize_or_zero())
      > 0.999
  }

  rings = drawn.filter(shape => shape.class.ends_with(" reach"))
  expect rings.size == venue.spots.size
  for index, spot in venue.spots {
    expect are_near(rings[index].points, [place(spot.face).xy()])
    expect rings[index].radius.is_near(F64(spot.width) / 2000.0, 0.005)
    expect rings[index].class.contains("short")
      == (lights_of(plot).count(light => light.spot == index) < 2)
  }
}

test "the plan lists the lamps that are hung, and each circuit's load" (seed: u32) {
  plot = samples.any_plot(seed)
  venue = plot.venue
  listed = drawing.texts(draw_plan(plot)).join("|")
  for index, lamp in venue.lamps {
    hung = lights_of(plot).count(light => light.lamp == index)
    expect listed.contains("|{lamp.name}|{lamp.beam}°, {lamp.watts} W|{hung} of {lamp.count} hung")
  }

  for index, circuit in venue.circuits {
    load = lights_of(plot)
      .filter(light => light.circuit == index)
      .sum(light => Int(venue.lamps[light.lamp].watts))
    expect listed.contains("|{circuit.name}|{load} of {circuit.watts} W")
  }
}

test "each short spot has its own lines in the warning, and nothing covers them" (seed: u32) {
  plot = samples.any_plot(seed)
  var expected: List<Text> = ["Not lit from both sides"]
  for short in shortfalls(plot) {
    expect not short.reasons.is_empty()
    expected.append([short.spot.name] + short.reasons)
  }

  drawn = drawing.shapes(draw_plan(plot))
  index = drawn.find_where(shape => shape.class == "alert") else {
    expect lights_of(plot).size == 2 * plot.venue.spots.size
    return
  }

  (top, bottom) = (drawn[index].points[0].y, drawn[index].points[2].y)
  within = drawn[index + 1..].filter(shape => shape.points.any(at => at.y - shape.radius <= bottom))
  expect within.map(shape => shape.text) == expected
  for at, line in within {
    start = line.points[0]
    expect start.y >= top + 12.0
    expect within[..at].all(
      other => other.points[0].x != start.x or other.points[0].y <= start.y - 12.0
    )
  }
}

test "each name is beside its own face, and nothing is off the page" (seed: u32) {
  plot = samples.any_plot(seed)
  svg = draw_plan(plot)
  drawing.check_spot_labels(svg, plot.venue.spots)
  expect drawing.is_all_on_page(svg)
}

test "idle lamps are gray and have no beams, and count as hung but not in the first line" {
  plot = samples.with_idle_lamps()
  drawn = measure(plot)
  [aimed, unknown] = drawing.lamps(drawn).filter(lamp => lamp.side == "idle") else panic("not two")
  expect are_near([aimed.center, unknown.center], [vec2(-15.0, -10.0), vec2(0.0, -10.0)])
  expect are_near(
    [aimed.heading.normalize_or_zero(), unknown.heading],
    [vec2(0.5, 0.866), vec2(0.0, 0.0)],
  )
  expect (aimed.number, unknown.number) == ("1", "4")
  expect with_class(drawn, "idle").all(shape => shape.class.contains(" quiet"))
  expect drawing.beams(drawn, "pool").size == 2

  listed = drawing.texts(draw_plan(plot)).join("|")
  expect listed.contains("with 2 lamps.") and listed.contains("|Pin|2°, 50 W|2 of 3 hung")
  expect listed.contains("|Idle lamp:") and not draw_plan(plan(plot.venue)).contains("Idle")
}

test "a kept lamp has a square and no pool, and counts in the lists but not in the first line" {
  plot = samples.with_kept_lamp()
  drawn = measure(plot)
  [kept] = drawing.lamps(drawn).filter(lamp => lamp.side == "kept") else panic("not one")
  expect are_near(
    [kept.center, kept.heading.normalize_or_zero()],
    [vec2(15.0, -10.0), vec2(-0.5, 0.866)],
  )
  expect kept.number == "7" and drawing.beams(drawn, "pool").size == 2

  [square, _in_key] = with_class(drawn, "square") else panic("not two")
  expect are_near([square.points[0].mix(square.points[2], 0.5)], [kept.center])

  listed = drawing.texts(draw_plan(plot)).join("|")
  expect listed.contains("with 2 lamps.") and listed.contains("|Pin|2°, 50 W|3 of 3 hung")
  expect listed.contains("|A|1050 of 1050 W") and listed.contains("|Kept lamp:")
  expect not draw_plan(samples.with_idle_lamps()).lower_ascii().contains("kept")
}
