// A scaled drawing on a sheet, with its grid, its scale bar and labels that avoid each other.
import vectors { vec2 }
import ./footprint { Area, Flat }
import ./sheet { Font, Sheet, dots_per_millimeter, inner_width, margin, page_width, text_width }
import ./space { Unit }

const usual_ratios = [10, 20, 25, 30, 40, 50, 60, 75, 100, 110, 125, 150, 175, 200, 250]
const padding = 26.0
const max_width = inner_width - 2.0 * padding
const max_height = 560.0
const label_size = 10.5

pub type View {
  pub readonly shown: Area,  // In the venue's unit, with y upward.
  pub readonly dots_per_unit: F64,
  ratio: Int,
  unit: Unit,
  top_left: Flat,
  taken: List<Area> = [],  // The parts of the page that labels should keep off.
}

// Makes the largest view that shows all of these points at a round scale, starting at `top`.
pub fn View.new(points: [Flat], unit: Unit, top: F64) -> View {
  var shown = Area { low: points[0], high: points[0] }
  for point in points {
    shown = Area { low: shown.low.min(point), high: shown.high.max(point) }
  }

  size = shown.high - shown.low
  full_size = unit.millimeters * dots_per_millimeter
  least = (full_size * max(size.x / max_width, size.y / max_height)).ceil().to_int()
    else panic("a venue's size is finite")
  ratio = usual_ratios.first_where(usual => usual >= least) else least.round_up(100)
  dots_per_unit = full_size / F64(ratio)
  top_left = vec2((page_width - size.x * dots_per_unit) / 2.0, top + padding)
  View { shown, dots_per_unit, ratio, unit, top_left }
}

pub fn View.on_page(self, point: Flat) -> Flat {
  @top_left + vec2(point.x - @shown.low.x, @shown.high.y - point.y).scale(@dots_per_unit)
}

pub fn View.all_on_page(self, points: [Flat]) -> List<Flat> { points.map(point => @on_page(point)) }

// The smallest round length that leaves room for a number on each grid line.
fn View.grid_step(self) -> F64 {
  least = 36.0 / @dots_per_unit
  power = (10.0).pow(least.log10().floor())
  power * ([1.0, 2.0, 5.0].first_where(factor => factor * power >= least) else 10.0)
}

// Draws the grid and the scale bar, and moves the sheet's bottom below them.
pub fn View.draw_frame(self, edit sheet: Sheet) {
  step = @grid_step()
  low = @on_page(@shown.low) + vec2(-12.0, 12.0)
  high = @on_page(@shown.high) + vec2(12.0, -12.0)
  for x in multiples(step, @shown.low.x, @shown.high.x) {
    across = @on_page(vec2(x, 0.0)).x
    sheet.line(vec2(across, low.y), vec2(across, high.y), "grid")
    sheet.text(vec2(across, low.y + 20.0), "{x}", Font {
      size: 9.0,
      class: "quiet",
      anchor: :middle,
    })
  }

  for y in multiples(step, @shown.low.y, @shown.high.y) {
    down = @on_page(vec2(0.0, y)).y
    sheet.line(vec2(low.x, down), vec2(high.x, down), "grid")
    sheet.text(vec2(low.x - 4.0, down + 3.0), "{y}", Font {
      size: 9.0,
      class: "quiet",
      anchor: :end,
    })
  }

  sheet.bottom = low.y + 42.0
  length = step * @dots_per_unit
  sheet.box(vec2(margin, sheet.bottom - 6.0), length, 5.0, "ink")
  sheet.text(
    vec2(margin + length + 8.0, sheet.bottom),
    "{step.round_to(2)} {@unit.symbol}. Scale 1:{@ratio} when printed at 100%.",
    Font { size: 10.0, class: "quiet" },
  )
}

fn multiples(step: F64, low: F64, high: F64) -> List<F64> {
  var values = List<F64>(), count = (low / step).ceil()
  while count * step <= high {
    values.push((count * step).round_to(2) + 0.0)  // Adding 0 turns -0 into 0.
    count += 1.0
  }

  values
}

// Keeps later labels off a symbol.
pub fn View.reserve(edit self, center: Flat, radius: F64) {
  @reserve_area(center - vec2(radius, radius), center + vec2(radius, radius))
}

pub fn View.reserve_area(edit self, a: Flat, b: Flat) {
  @taken.push(Area { low: a.min(b), high: a.max(b) })
}

// Draws a line between two points of the page, and keeps later labels off it.
pub fn View.solid_line(edit self, edit sheet: Sheet, from: Flat, to: Flat, class: Str) {
  sheet.line(from, to, class)
  for step in 0..=24 { @reserve(from.mix(to, F64(step) / 24.0), 2.0) }
}

// Writes a name in the nearest free place around a point of the page, with a line back to the
// point if that's far. In a crowd, it takes the place that overlaps the fewest others.
pub fn View.label(edit self, edit sheet: Sheet, point: Flat, name: Str, class: Str) {
  half = vec2(min(text_width(name, label_size), 200.0) / 2.0 + 2.0, 6.0)
  var places = List<Area>()
  for gap in [9.0, 22.0, 35.0, 48.0] {
    for (x, y) in [(0.0, -1.0), (0.0, 1.0), (-1.0, 0.0), (1.0, 0.0), (-1.0, -1.0), (1.0, -1.0)] {
      center = point + vec2(x * (half.x + gap), y * (half.y + gap))
      on_page = vec2(center.x.clamp(half.x + 4.0, page_width - half.x - 4.0), center.y)
      places.push(Area { low: on_page - half, high: on_page + half })
    }
  }

  // What's above the view includes the warnings, so a label never goes there.
  places.retain(area => area.low.y >= @top_left.y - padding)
  place = places.min_by(area => @taken.count(other => overlap(area, other)))
    else panic("there are always places")
  @taken.push(place)

  nearest = point.max(place.low).min(place.high)
  if (nearest - point).length() > 12.0 { sheet.line(point, nearest, "rule") }
  font = Font { size: label_size, class: "label {class}", anchor: :middle, max_width: 200.0 }
  sheet.text(place.low + half + vec2(0.0, 3.7), name, font)
}

fn overlap(a: Area, b: Area) -> Bool {
  a.low.x < b.high.x and b.low.x < a.high.x and a.low.y < b.high.y and b.low.y < a.high.y
}
