// Reads a saved drawing back, so that tests check what a volunteer would see.
import vectors { Vec2, vec2 }

// `points` are a polygon's corners, a line's ends, a circle's center or a text's anchor.
pub data Shape {
  tag: Text,
  class: Text,
  points: List<Vec2<F64>>,
  radius: F64 = 0.0,
  text: Text = "",
}

// The shapes of a drawing, in the order that they're painted.
pub fn shapes(svg: Str) -> List<Shape> { svg.lines().filter_map(read_shape) }

pub fn texts(svg: Str) -> List<Text> {
  shapes(svg).filter(shape => shape.tag == "text").map(shape => shape.text)
}

// A lamp's symbol. `heading` runs from its center to its nose, and `number` is empty if it has
// none.
pub data DrawnLamp { side: Text, center: Vec2<F64>, heading: Vec2<F64>, number: Text }

pub fn lamps(drawn: [Shape]) -> List<DrawnLamp> {
  var found = List<DrawnLamp>()
  for index, nose in drawn {
    if nose.tag != "polygon" or nose.class is not "left" | "right" { continue }

    disc = drawn[index + 1]
    expect disc.tag == "circle" and disc.class == nose.class
    center = disc.points[0]
    heading = nose.points[1].mix(nose.points[2], 0.5) - center
    next = drawn[index + 2]
    is_in_disc = (next.points[0] - center).length() < disc.radius
    found.push(DrawnLamp {
      side: disc.class,
      center,
      heading,
      number: if is_in_disc { next.text } else { "" },
    })
  }

  found
}

// The number that a text starts with, as in "21.2 ft away" or "53° left".
pub fn number_in(text: Str) -> F64 {
  text.cut(' ').0.trim_suffix("°").to_float() else panic("no number in {text}")
}

fn read_shape(line: Str) -> Shape? {
  var shape = Shape { tag: (try line.strip_prefix("<")).cut(' ').0, class: "", points: [] }
  match shape.tag {
    "polygon" => for pair in attribute(line, "points").words() {
      (x, y) = pair.cut(',')
      shape.points.push(vec2(number_in(x), number_in(y else "")))
    }
    "line" => shape.points = [point_in(line, "x1", "y1"), point_in(line, "x2", "y2")]
    "circle" => {
      shape.points = [point_in(line, "cx", "cy")]
      shape.radius = number_in(attribute(line, "r"))
    }
    "text" => {
      shape.points = [point_in(line, "x", "y")]
      shape.text = line.trim_suffix("</text>").cut('>').1 else ""
    }
    else => return none
  }

  shape.class = attribute(line, "class")
  shape
}

fn attribute(element: Str, name: Str) -> Text {
  (element.cut_text(" {name}=\"").1 else panic("no {name} in {element}")).cut('"').0
}

fn point_in(element: Str, x: Str, y: Str) -> Vec2<F64> {
  vec2(number_in(attribute(element, x)), number_in(attribute(element, y)))
}
