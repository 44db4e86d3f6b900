// The plan: the room from above, with the congregation at the bottom of the page.
import vectors { vec2 }
import ./footprint { Flat, floor_of, pool }
import ./plot { Plot, beam_of }
import ./sheet { Font, Sheet, inner_width, margin }
import ./shortfall { shortfalls }
import ./space { in_units }
import ./summary { headline }
import ./symbols { draw_empty_position, draw_key }
import ./venue { Venue }
import ./view { View }
import ./viewpoint { draw_labels, draw_lamps, from_above }

pub fn draw_plan(plot: Plot) -> Text {
  claim any name_short_spots(_, named) returned _ { identical(named, plot) }

  var sheet = Sheet(plot.venue.title, "Plan. {headline(plot)}")
  name_short_spots(edit sheet, plot)

  var view = View(landmarks(plot.venue), plot.venue.unit, sheet.bottom + 10.0)
  sheet.polygon(view.all_on_page(floor_of(plot.venue.stage).corners()), "stage")
  view.draw_frame(edit sheet)
  draw_pools(edit sheet, view, plot)
  draw_room(edit sheet, edit view, plot.venue)
  draw_lamps(edit sheet, edit view, plot, seen_from: :above)
  draw_spots(edit sheet, edit view, plot)
  draw_labels(edit sheet, edit view, plot, seen_from: :above)

  draw_key(edit sheet, plot)
  sheet.write_line(
    "The congregation is at the bottom. Pools are on the floor, so they land behind people and can pass under screens.",
    Font { class: "quiet" },
  )
  list_equipment(edit sheet, plot)
  sheet.svg()
}

// Everything that has to fit on the page.
fn landmarks(venue: Venue) -> List<Flat> {
  var points = floor_of(venue.stage).corners()
  for bar in venue.bars { points.extend([from_above(bar.from), from_above(bar.to)]) }
  for screen in venue.screens {
    points.extend([from_above(screen.low), from_above(screen.high)])
  }

  for spot in venue.spots {
    reach = vec2(1.0, 1.0).scale(in_units(spot.width) / 2.0)
    points.extend([from_above(spot.face) - reach, from_above(spot.face) + reach])
  }

  points
}

// This comes first on the page, so that nobody can miss it.
fn name_short_spots(edit sheet: Sheet, plot: Plot) {
  claim every index, spot in plot.venue.spots {
    if not (plot.is_lit(index, :left) and plot.is_lit(index, :right)) {
      any Sheet.text(_, _, written, _) returned _ { written == spot.name }
    }
  }

  short = shortfalls(plot)
  if short.is_empty() { return }

  height = 30.0 + 15.0 * F64(short.sum(each => Int(each.reasons.size)))
  sheet.box(vec2(margin, sheet.bottom), inner_width, height, "alert")
  var y = sheet.bottom + 18.0
  sheet.text(vec2(margin + 10.0, y), "Not lit from both sides", Font {
    size: 12.0,
    class: "bold warning",
  })

  for each in short {
    sheet.text(vec2(margin + 10.0, y + 16.0), each.spot.name, Font {
      class: "bold",
      max_width: 150.0,
    })

    for reason in each.reasons {
      y += 15.0
      sheet.text(vec2(margin + 175.0, y + 1.0), reason, Font { max_width: inner_width - 185.0 })
    }
  }

  sheet.bottom += height
}

fn draw_pools(edit sheet: Sheet, view: View, plot: Plot) {
  for fixture in plot.fixtures {
    :light(spot, side, _) = fixture.role else continue
    beam = beam_of(plot.venue, fixture, spot)
    sheet.polygon(view.all_on_page(pool(beam, plot.venue.stage)), "pool {side.name}")
    (lamp, face) = (from_above(beam.aim.from), from_above(beam.aim.to))
    sheet.line(view.on_page(lamp), view.on_page(face), "aim {side.name}")
  }
}

fn draw_room(edit sheet: Sheet, edit view: View, venue: Venue) {
  for screen in venue.screens {
    (from, to) = (view.on_page(from_above(screen.low)), view.on_page(from_above(screen.high)))
    view.solid_line(edit sheet, from, to, "screen")
  }

  for bar in venue.bars {
    (from, to) = (view.on_page(from_above(bar.from)), view.on_page(from_above(bar.to)))
    view.solid_line(edit sheet, from, to, "bar")
  }

  for position in venue.positions {
    draw_empty_position(edit sheet, view.on_page(from_above(position.at)))
  }
}

fn draw_spots(edit sheet: Sheet, edit view: View, plot: Plot) {
  short_spots = plot.short_spots()
  for index, spot in plot.venue.spots {
    center = view.on_page(from_above(spot.face))
    class = if short_spots.has(index) { "person short" } else { "person" }
    sheet.circle(center, in_units(spot.width) / 2.0 * view.dots_per_unit, "{class} reach")
    sheet.circle(center, 4.0, class)
    view.reserve(center, 5.0)
  }
}

// Lists the lamps to fetch, and beside them each circuit's load.
fn list_equipment(edit sheet: Sheet, plot: Plot) {
  venue = plot.venue
  top = sheet.bottom + 28.0
  name_font = Font { max_width: 135.0 }
  sheet.text(vec2(margin, top), "Lamps", Font { size: 12.0, class: "bold" })
  for index, lamp in venue.lamps {
    y = top + 16.0 * F64(index + 1)
    used = plot.hung_count(index)
    sheet.text(vec2(margin, y), lamp.name, name_font)
    sheet.text(vec2(170.0, y), "{lamp.beam}°, {lamp.watts} W", Font { class: "quiet" })
    sheet.text(vec2(340.0, y), "{used} of {lamp.count} hung", Font { anchor: :end })
  }

  sheet.text(vec2(390.0, top), "Circuits", Font { size: 12.0, class: "bold" })
  for index, circuit in venue.circuits {
    y = top + 16.0 * F64(index + 1)
    load = plot.load(index)
    sheet.text(vec2(390.0, y), circuit.name, name_font)
    sheet.box(vec2(535.0, y - 8.0), 100.0, 8.0, "band")
    if load > 0 {
      sheet.box(vec2(535.0, y - 8.0), 100.0 * F64(load) / F64(circuit.watts), 8.0, "ink")
    }

    sheet.text(vec2(margin + inner_width, y), "{load} of {circuit.watts} W", Font { anchor: :end })
  }

  sheet.bottom = top + 16.0 * F64(max(venue.lamps.size, venue.circuits.size))
}
