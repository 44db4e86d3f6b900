// The marks that the plan, the side view and the cards share.
import vectors { vec2 }
import ./footprint { Flat }
import ./sheet { Font, Sheet, margin }
import ./venue { Side }

pub const lamp_radius = 7.0

// A kept lamp's square shows around any lamp that's drawn in front of it.
pub const square_radius = lamp_radius + 2.0

// Gray, with a lighter edge that sets it off from its bar.
const idle_class = "idle quiet rule"

// White, on a black square.
const kept_class = "kept empty"

pub fn draw_lamp(edit sheet: Sheet, center: Flat, heading: Flat, side: Side, number: Int?) {
  draw_body(edit sheet, center, heading, side.name)
  draw_number(edit sheet, center, number, "bold")
}

pub fn draw_idle_lamp(edit sheet: Sheet, center: Flat, heading: Flat, number: Int?) {
  draw_body(edit sheet, center, heading, idle_class)
  draw_number(edit sheet, center, number, "bold paper")
}

pub fn draw_kept_lamp(edit sheet: Sheet, center: Flat, heading: Flat, number: Int?) {
  draw_square(edit sheet, center, square_radius)
  draw_body(edit sheet, center, heading, kept_class)
  draw_number(edit sheet, center, number, "bold")
}

fn draw_square(edit sheet: Sheet, center: Flat, radius: F64) {
  sheet.box(center - vec2(radius, radius), 2.0 * radius, 2.0 * radius, "square ink")
}

// A lamp is a disc with its position's number, and a nose that points along `heading`.
fn draw_body(edit sheet: Sheet, center: Flat, heading: Flat, class: Str) {
  ahead = heading.normalize_or_zero()
  aside = ahead.perpendicular()
  tip = center + ahead.scale(2.0 * lamp_radius)
  sheet.polygon(
    [
      center + aside.scale(3.0),
      tip + aside.scale(5.5),
      tip - aside.scale(5.5),
      center - aside.scale(3.0),
    ],
    class,
  )
  sheet.circle(center, lamp_radius, class)
}

fn draw_number(edit sheet: Sheet, center: Flat, number: Int?, class: Str) {
  if number is some(shown) {
    font = Font { size: 8.5, class, anchor: :middle, max_width: 11.0 }
    sheet.text(center + vec2(0.0, 3.0), "{shown}", font)
  }
}

pub fn draw_empty_position(edit sheet: Sheet, center: Flat) { sheet.circle(center, 2.6, "empty") }

// Adds a row that explains the colors.
pub fn draw_key(edit sheet: Sheet, has_idle_lamps: Bool, has_kept_lamps: Bool) {
  sheet.bottom += 22.0
  for index, (class, meaning) in [
    ("left", "Light from the left"),
    ("right", "Light from the right"),
    ("screen", "Screen"),
    ("person", "Face, lit from both sides"),
    ("person short", "Face, short of light"),
  ] {
    draw_key_item(edit sheet, [0.0, 135.0, 280.0, 370.0, 545.0][index], class, meaning)
  }

  if has_idle_lamps {
    sheet.bottom += 16.0
    draw_key_item(edit sheet, 0.0, idle_class, "Idle lamp: bolted in place, and unplugged")
  }

  if has_kept_lamps {
    sheet.bottom += 16.0
    draw_key_item(edit sheet, 0.0, kept_class, "Kept lamp: stays on, as it's aimed")
  }
}

fn draw_key_item(edit sheet: Sheet, indent: F64, class: Str, meaning: Str) {
  at = vec2(margin + indent, sheet.bottom)
  center = at + vec2(5.0, -4.0)
  if class == kept_class { draw_square(edit sheet, center, 6.0) }
  sheet.circle(center, 4.5, class)
  sheet.text(at + vec2(16.0, 0.0), meaning)
}
