// The side view: the room from its right, with the congregation at the left of the page.
import vectors { vec2 }
import ./footprint { Area, Flat, silhouette }
import ./plot { Plot, beam_of }
import ./sheet { Font, Sheet }
import ./space { Point, in_units }
import ./symbols { draw_key }
import ./venue { Venue }
import ./view { View }
import ./viewpoint { draw_labels, draw_lamps, from_side }

pub fn draw_side_view(plot: Plot) -> Text {
  var sheet = Sheet(plot.venue.title, "Side view. Heights are above the stage's floor.")
  var view = View(landmarks(plot.venue), plot.venue.unit, sheet.bottom + 10.0)
  view.draw_frame(edit sheet)
  draw_beams(edit sheet, view, plot)
  draw_room(edit sheet, edit view, plot.venue)
  draw_lamps(edit sheet, edit view, plot, seen_from: :side)
  draw_people(edit sheet, edit view, plot)
  draw_labels(edit sheet, edit view, plot, seen_from: :side)

  draw_key(edit sheet, plot)
  sheet.write_line(
    "The congregation is at the left. A beam that seems to cross a screen here passes to one side of it.",
    Font { class: "quiet" },
  )
  sheet.svg()
}

// Everything that has to fit on the page.
fn landmarks(venue: Venue) -> List<Flat> {
  var points: List<Flat> = [vec2(0.0, 0.0), vec2(in_units(venue.stage.depth), 0.0)]
  for bar in venue.bars { points.extend([from_side(bar.from), from_side(bar.to)]) }
  for screen in venue.screens {
    points.extend([from_side(screen.low), from_side(screen.high)])
  }

  for spot in venue.spots { points.push(from_side(spot.face)) }
  points
}

fn draw_beams(edit sheet: Sheet, view: View, plot: Plot) {
  for fixture in plot.fixtures {
    :light(spot, side, _) = fixture.role else continue
    beam = beam_of(plot.venue, fixture, spot)
    sheet.polygon(view.all_on_page(silhouette(beam, view.shown)), "beam {side.name}")
    (lamp, face) = (from_side(beam.aim.from), from_side(beam.aim.to))
    sheet.line(view.on_page(lamp), view.on_page(face), "aim {side.name}")
  }
}

fn draw_room(edit sheet: Sheet, edit view: View, venue: Venue) {
  depth = in_units(venue.stage.depth) * view.dots_per_unit
  sheet.box(view.on_page(vec2(0.0, 0.0)), depth, 9.0, "stage")

  for screen in venue.screens {
    corners =
      view.all_on_page(Area { low: from_side(screen.low), high: from_side(screen.high) }.corners())
    sheet.polygon(corners, "screen")
    view.reserve_area(corners[0], corners[2])
  }

  for bar in venue.bars {
    (from, to) = (view.on_page(from_side(bar.from)), view.on_page(from_side(bar.to)))
    view.solid_line(edit sheet, from, to, "bar")
  }
}

fn draw_people(edit sheet: Sheet, edit view: View, plot: Plot) {
  short_spots = plot.short_spots()
  for index, spot in plot.venue.spots {
    class = if short_spots.has(index) { "person short" } else { "person" }
    face = view.on_page(from_side(spot.face))
    sheet.line(face, view.on_page(from_side(Point { ..spot.face, z: 0 })), class)
    sheet.circle(face, 4.0, class)
    view.reserve(face, 5.0)
  }
}
