// The marks that the plan, the side view and the cards share.
import vectors { vec2 }
import ./footprint { Flat }
import ./plot { Plot, Role }
import ./sheet { Font, Sheet, margin }

const lamp_radius = 7.0

// A kept lamp's square shows around any lamp that's drawn in front of it.
const square_radius = lamp_radius + 2.0

// Gray, with a lighter edge that sets it off from its bar.
const idle_class = "idle quiet rule"

// White, on a black square.
const kept_class = "kept empty"

pub fn draw_lamp(edit sheet: Sheet, center: Flat, heading: Flat, role: Role, number: Int?) {
  (body_class, number_class) = match role {
    :light(_, side, _) => (side.name, "bold")
    :idle(_) => (idle_class, "bold paper")
    :kept(_, _) => (kept_class, "bold")
  }

  if role is :kept(_, _) { draw_square(edit sheet, center, square_radius) }
  draw_body(edit sheet, center, heading, body_class)
  draw_number(edit sheet, center, number, number_class)
}

// How far a lamp's symbol reaches from its center, apart from its nose.
pub fn symbol_radius(role: Role) -> F64 {
  if role is :kept(_, _) { square_radius } else { lamp_radius }
}

fn draw_square(edit sheet: Sheet, center: Flat, radius: F64) {
  sheet.box(center - vec2(radius, radius), 2.0 * radius, 2.0 * radius, "square ink")
}

// A lamp is a disc with its position's number, and a nose that points along `heading`.
fn draw_body(edit sheet: Sheet, center: Flat, heading: Flat, class: Str) {
  ahead = heading.normalize_or_zero()
  aside = ahead.perpendicular()
  tip = center + ahead.scale(2.0 * lamp_radius)
  sheet.polygon(
    [
      center + aside.scale(3.0),
      tip + aside.scale(5.5),
      tip - aside.scale(5.5),
      center - aside.scale(3.0),
    ],
    class,
  )
  sheet.circle(center, lamp_radius, class)
}

fn draw_number(edit sheet: Sheet, center: Flat, number: Int?, class: Str) {
  if number is some(shown) {
    font = Font { size: 8.5, class, anchor: :middle, max_width: 11.0 }
    sheet.text(center + vec2(0.0, 3.0), "{shown}", font)
  }
}

pub fn draw_empty_position(edit sheet: Sheet, center: Flat) { sheet.circle(center, 2.6, "empty") }

// Adds a row that explains the colors.
pub fn draw_key(edit sheet: Sheet, plot: Plot) {
  sheet.bottom += 22.0
  for index, (class, meaning) in [
    ("left", "Light from the left"),
    ("right", "Light from the right"),
    ("screen", "Screen"),
    ("person", "Face, lit from both sides"),
    ("person short", "Face, short of light"),
  ] {
    draw_key_item(edit sheet, [0.0, 135.0, 280.0, 370.0, 545.0][index], class, meaning)
  }

  if plot.fixtures.any(fixture => fixture.role is :idle(_)) {
    sheet.bottom += 16.0
    draw_key_item(edit sheet, 0.0, idle_class, "Idle lamp: bolted in place, and unplugged")
  }

  if plot.fixtures.any(fixture => fixture.role is :kept(_, _)) {
    sheet.bottom += 16.0
    draw_key_item(edit sheet, 0.0, kept_class, "Kept lamp: stays on, as it's aimed")
  }
}

fn draw_key_item(edit sheet: Sheet, indent: F64, class: Str, meaning: Str) {
  at = vec2(margin + indent, sheet.bottom)
  center = at + vec2(5.0, -4.0)
  if class == kept_class { draw_square(edit sheet, center, 6.0) }
  sheet.circle(center, 4.5, class)
  sheet.text(at + vec2(16.0, 0.0), meaning)
}
