// What the plan and the side view draw alike, though they look from different places.
import vectors { Vec3, vec2 }
import ./footprint { Flat }
import ./plot { Plot, Role }
import ./sheet { Sheet }
import ./space { Point }
import ./symbols { draw_lamp, symbol_radius }
import ./view { View }

// The side view is from the right, so the congregation is at its left.
pub type Viewpoint = above | side

// Drops the axis that this viewpoint looks along.
fn Viewpoint.flatten(self, vector: Vec3<F64>) -> Flat {
  match self {
    :above => vector.xy()
    :side => vec2(vector.y, vector.z)
  }
}

fn Viewpoint.place(self, point: Point) -> Flat { @flatten(point.in_units()) }

pub fn from_above(point: Point) -> Flat { Viewpoint.above.place(point) }

pub fn from_side(point: Point) -> Flat { Viewpoint.side.place(point) }

// Where lamps overlap, a higher layer covers a lower one. The kept lamps are lowest, since their
// squares would hide the others.
table layer(seen_from: Viewpoint, role: Role) -> Int {
  _      | :kept(_, _)     => 0
  :above | :light(_, _, _) => 1
  :above | :idle(_)        => 2
  :side  | :idle(_)        => 1
  :side  | :light(_, _, _) => 2
}

pub fn draw_lamps(edit sheet: Sheet, edit view: View, plot: Plot, seen_from: Viewpoint) {
  for fixture in plot.fixtures.sorted_by(each => layer(seen_from, each.role)) {
    position = plot.venue.positions[fixture.position]
    center = view.on_page(seen_from.place(position.at))
    heading = if fixture.role is :light(spot, _, _) {
      view.on_page(seen_from.place(plot.venue.spots[spot].face)) - center
    } else {
      toward = seen_from.flatten(fixture.direction(plot.venue))
      vec2(toward.x, -toward.y)  // The page's y runs down.
    }

    // From the side, the lamps on a bar hide each other, so they aren't numbered.
    number: Int? = if seen_from is :above { position.number } else { none }
    draw_lamp(edit sheet, center, heading, fixture.role, number)
    view.reserve(center, symbol_radius(fixture.role) + 1.0)
  }
}

// Names each spot at its face, each screen at the middle of its top, and each bar at its first end.
pub fn draw_labels(edit sheet: Sheet, edit view: View, plot: Plot, seen_from: Viewpoint) {
  short_spots = plot.short_spots()
  for index, spot in plot.venue.spots {
    class = if short_spots.has(index) { "bold warning" } else { "bold" }
    view.label(edit sheet, view.on_page(seen_from.place(spot.face)), spot.name, class)
  }

  for screen in plot.venue.screens {
    first_corner = Point { ..screen.low, z: screen.high.z }
    middle = seen_from.place(first_corner).mix(seen_from.place(screen.high), 0.5)
    view.label(edit sheet, view.on_page(middle), screen.name, "screen-name")
  }

  for bar in plot.venue.bars {
    view.label(edit sheet, view.on_page(seen_from.place(bar.from)), bar.name, "quiet")
  }
}
