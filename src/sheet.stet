// A page of SVG. It prints at its true size on Letter or A4, and is as tall as it needs to be.
import markup
import unicode
import vectors { vec2 }
import ./footprint { Area, Flat }

pub const dots_per_millimeter = 4.0
pub const page_width = 760.0
pub const margin = 20.0
pub const inner_width = page_width - 2.0 * margin

const style: Html = embed "style.html"

pub type Anchor = start | middle | end

// `class` names styles in style.html. A text that's wider than `max_width` is squeezed, not cut.
pub data Font {
  size: F64 = 11.0,
  class: Str = "",
  anchor: Anchor = :start,
  max_width: F64 = inner_width,
}

pub type Sheet {
  title: Text,
  shapes: List<Html> = [],
  pub bottom: F64,  // Where the next thing down the page can start.
}

pub fn Sheet.new(title: Str, subtitle: Str) -> Sheet {
  var sheet = Sheet { title, bottom: 68.0 }
  sheet.text(vec2(margin, 36.0), title, Font { size: 20.0, class: "bold" })
  sheet.text(vec2(margin, 55.0), subtitle, Font { size: 12.0, class: "quiet" })
  sheet
}

fn number(value: F64) -> Text { "{value.round_to(2) + 0.0}" }

// An estimate that errs on the wide side, so that a text never runs into the next one.
pub fn text_width(text: Str, size: F64) -> F64 {
  size * F64(unicode.nfd(text).char_list().sum(char_width)) / 100.0
}

// In hundredths of the font's size. Each is enough for Helvetica and Arial, bold or not.
fn char_width(c: Char) -> Int {
  match c {
    ' ' | ',' | '.' | '\'' | '/' | 'I' | 'i' | 'j' | 'l' => 28
    '(' | ')' | '-' | ':' | 'f' | 'r' | 't' | '°' => 40
    '0'..='9' | '#' | 'a' | 'c' | 'e' | 's' => 56
    'M' | 'W' | 'm' | '%' | '@' => 102
    'A'..='Z' | 'w' | '&' => 78
    '!'..='~' => 62
    else => if unicode.char_width(c) == 0 { 0 } else if unicode.is_lower(c) { 90 } else { 105 }
  }
}

// `at` is on the baseline.
pub fn Sheet.text(edit self, at: Flat, text: Str, font: Font = Font {}) {
  (x, y) = (number(at.x), number(at.y))
  @shapes.push(
    if text_width(text, font.size) > font.max_width {
      """
        <text x="{x}" y="{y}" font-size="{font.size}" text-anchor="{font.anchor.name}" class="{font.class}" textLength="{number(font.max_width)}" lengthAdjust="spacingAndGlyphs">{text}</text>

        """
    } else {
      """
        <text x="{x}" y="{y}" font-size="{font.size}" text-anchor="{font.anchor.name}" class="{font.class}">{text}</text>

        """
    }
  )
}

// Adds a line of text below all the rest.
pub fn Sheet.write_line(edit self, text: Str, font: Font = Font {}) {
  @bottom += font.size + 4.0
  @text(vec2(margin, @bottom), text, font)
}

pub fn Sheet.line(edit self, from: Flat, to: Flat, class: Str) {
  @shapes.push("""
    <line class="{class}" x1="{number(from.x)}" y1="{number(from.y)}" x2="{number(to.x)}" y2="{number(to.y)}"/>

    """)
}

pub fn Sheet.circle(edit self, center: Flat, radius: F64, class: Str) {
  @shapes.push("""
    <circle class="{class}" cx="{number(center.x)}" cy="{number(center.y)}" r="{number(radius)}"/>

    """)
}

pub fn Sheet.polygon(edit self, corners: [Flat], class: Str) {
  if corners.is_empty() { return }
  points = corners.map(corner => "{number(corner.x)},{number(corner.y)}").join(" ")
  @shapes.push("""
    <polygon class="{class}" points="{points}"/>

    """)
}

pub fn Sheet.box(edit self, corner: Flat, width: F64, height: F64, class: Str) {
  @polygon(Area { low: corner, high: corner + vec2(width, height) }.corners(), class)
}

pub fn Sheet.svg(self) -> Text {
  height = (@bottom + margin).ceil()
  page: Html = """
    <svg xmlns="http://www.w3.org/2000/svg" width="{page_width / dots_per_millimeter}mm" height="{height / dots_per_millimeter}mm" viewBox="0 0 {page_width} {height}">
    <title>{@title}</title>
    {style}<rect class="paper" width="100%" height="100%"/>
    {@shapes}</svg>

    """
  page.xml()
}
