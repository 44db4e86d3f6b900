// Reads a saved drawing back, so that tests check what a volunteer would see.
import vectors { Vec2, vec2 }
import ./helvetica
import ./space { Unit }
import ./venue { Spot }

// `points` are a polygon's corners, a line's ends, a circle's center or a text's anchor.
pub data Shape {
  tag: Text,
  class: Text,
  points: List<Vec2<F64>>,
  radius: F64 = 0.0,
  text: Text = "",
}

// The shapes of a drawing, in the order that they're painted.
pub fn shapes(svg: Str) -> List<Shape> { svg.lines().filter_map(read_shape) }

pub fn texts(svg: Str) -> List<Text> {
  shapes(svg).filter(shape => shape.tag == "text").map(shape => shape.text)
}

// A lamp's symbol. `heading` runs from its center to its nose, and `number` is empty if it has
// none. A lamp that lights no spot has "idle" or "kept" for its `side`.
pub data DrawnLamp { side: Text, center: Vec2<F64>, heading: Vec2<F64>, number: Text }

pub fn lamps(drawn: [Shape]) -> List<DrawnLamp> {
  var found = List<DrawnLamp>()
  for index, nose in drawn {
    if nose.tag != "polygon" or nose.class.cut(' ').0 is not "left" | "right" | "idle" | "kept" {
      continue
    }

    disc = drawn[index + 1]
    expect disc.tag == "circle" and disc.class == nose.class
    center = disc.points[0]
    heading = nose.points[1].mix(nose.points[2], 0.5) - center
    next = drawn[index + 2]
    is_in_disc = (next.points[0] - center).length() < disc.radius
    found.push(DrawnLamp {
      side: disc.class.cut(' ').0,
      center,
      heading,
      number: if is_in_disc { next.text } else { "" },
    })
  }

  found
}

// The number that a text starts with, as in "21.2 ft away" or "53° left".
pub fn number_in(text: Str) -> F64 {
  text.cut(' ').0.trim_suffix("°").to_float() else panic("no number in {text}")
}

fn read_shape(line: Str) -> Shape? {
  var shape = Shape { tag: (try line.strip_prefix("<")).cut(' ').0, class: "", points: [] }
  match shape.tag {
    "polygon" => for pair in attribute(line, "points").words() {
      (x, y) = pair.cut(',')
      shape.points.push(vec2(number_in(x), number_in(y else "")))
    }
    "line" => shape.points = [point_in(line, "x1", "y1"), point_in(line, "x2", "y2")]
    "circle" => {
      shape.points = [point_in(line, "cx", "cy")]
      shape.radius = number_in(attribute(line, "r"))
    }
    "text" => {
      shape.points = [point_in(line, "x", "y")]
      shape.text = line.trim_suffix("</text>").cut('>').1 else ""
    }
    else => return none
  }

  shape.class = attribute(line, "class")
  shape
}

fn attribute(element: Str, name: Str) -> Text {
  (element.cut_text(" {name}=\"").1 else panic("no {name} in {element}")).cut('"').0
}

fn point_in(element: Str, x: Str, y: Str) -> Vec2<F64> {
  vec2(number_in(attribute(element, x)), number_in(attribute(element, y)))
}

// Reads a drawing's shapes in the venue's unit, with y upward, as someone would with a ruler and
// the printed scale. The stage's first corner is taken to be at `stage_corner`.
pub fn measured(svg: Str, unit: Unit, stage_corner: Vec2<F64>) -> List<Shape> {
  paper_width = number_in(attribute(svg, "width").trim_suffix("mm"))
  page_width = number_in(attribute(svg, "viewBox").trim_prefix("0 0 "))
  ratio = number_in(svg.cut_text("Scale 1:").1 else "")
  units_per_dot = paper_width / page_width * ratio / if unit == :feet { 304.8 } else { 1000.0 }

  drawn = shapes(svg)
  origin = with_class(drawn, "stage")[0].points[0]
  drawn.map(shape => Shape {
    ..shape,
    points: shape.points.map(point => {
      stage_corner + vec2(point.x - origin.x, origin.y - point.y).scale(units_per_dot)
    }),
    radius: shape.radius * units_per_dot,
  })
}

// The faces' dots, in the spots' order, and then the key's.
pub fn face_centers(drawn: [Shape]) -> List<Vec2<F64>> {
  with_class(drawn, "person")
    .filter(shape => shape.tag == "circle" and not shape.class.ends_with("reach"))
    .map(shape => shape.points[0])
}

// The shapes whose first class is this one.
pub fn with_class(drawn: [Shape], class: Str) -> List<Shape> {
  drawn.filter(shape => shape.class.cut(' ').0 == class)
}

// Places are written to a hundredth of a dot, which is less than this in the sample venues.
const tolerance = 0.005

pub fn are_near(drawn: [Vec2<F64>], places: [Vec2<F64>]) -> Bool {
  for index, point in drawn {
    if index >= places.size or (point - places[index]).length() > tolerance { return false }
  }

  drawn.size == places.size
}

// A beam's line to its face, and the outline that's painted under it, which may be empty.
pub data DrawnBeam { side: Text, line: List<Vec2<F64>>, outline: List<Vec2<F64>> }

pub fn beams(drawn: [Shape], outline_class: Str) -> List<DrawnBeam> {
  var found = List<DrawnBeam>()
  for index, line in drawn {
    side = line.class.strip_prefix("aim ") else continue
    under = drawn[index - 1]
    outline = if under.class == "{outline_class} {side}" { under.points } else { [] }
    found.push(DrawnBeam { side, line: line.points, outline })
  }

  expect found.count(beam => not beam.outline.is_empty()) == with_class(drawn, outline_class).size
  found
}

// Checks that an outline has just the part of a rectangle that's in a beam. It tries a grid of
// places, and those on each side of the outline, but none that rounding could decide.
pub fn check_outline(
  outline: [Vec2<F64>],
  low: Vec2<F64>,
  high: Vec2<F64>,
  degrees_outside: fn(Vec2<F64>) -> F64,
) {
  var places = List<Vec2<F64>>()
  for across in 0..8 {
    for up in 0..8 {
      size = high - low
      places.push(low + vec2(size.x * (F64(across) + 0.5), size.y * (F64(up) + 0.5)).scale(0.125))
    }
  }

  for index in 0..outline.size by 1 + outline.size / 20 {
    (start, end) = (outline[index], outline[(index + 1) % outline.size])
    aside = (end - start).perpendicular().normalize_or_zero().scale(0.1)
    places.extend([start.mix(end, 0.5) + aside, start.mix(end, 0.5) - aside])
  }

  for place in places {
    inset = min(min(place.x - low.x, high.x - place.x), min(place.y - low.y, high.y - place.y))
    degrees = degrees_outside(place)
    if inset.abs() > tolerance and degrees.abs() > 0.05 {
      expect is_inside(outline, place) == (inset > 0.0 and degrees < 0.0)
    }
  }
}

// Counts the edges that are crossed on the way out to the right.
fn is_inside(outline: [Vec2<F64>], place: Vec2<F64>) -> Bool {
  var crossings = 0
  for index, start in outline {
    end = outline[(index + 1) % outline.size]
    if (start.y > place.y) == (end.y > place.y) { continue }
    if start.mix(end, (place.y - start.y) / (end.y - start.y)).x > place.x { crossings += 1 }
  }

  crossings % 2 == 1
}

// Checks that each grid line is where its number says, and that the scale bar has its length.
pub fn check_grid(drawn: [Shape]) {
  expect with_class(drawn, "grid").size >= 4
  for index, shape in drawn {
    if shape.class != "grid" { continue }
    [start, end] = shape.points else panic("a line has two ends")
    at = if start.x == end.x { start.x } else { start.y }
    expect number_in(drawn[index + 1].text).is_near(at, tolerance)
  }

  index = drawn.find_where(shape => shape.text.contains("Scale 1:")) else panic("no scale")
  bar = drawn[index - 1].points
  expect number_in(drawn[index].text).is_near(bar[1].x - bar[0].x, tolerance)
}

// Checks that each spot's name is written near its face.
pub fn check_spot_labels(svg: Str, spots: [Spot]) {
  drawn = shapes(svg)
  faces = face_centers(drawn)
  labels = with_class(drawn, "label")
  for index, spot in spots {
    [label] = labels.filter(each => each.text == spot.name) else panic("it needs one label")
    offset = label.points[0] - faces[index]
    expect offset.x.abs() < 70.0 and offset.y.abs() < 60.0
  }
}

pub fn is_all_on_page(svg: Str) -> Bool {
  [_, _, width, height] = attribute(svg, "viewBox").words().map(number_in) else return false
  shapes(svg).all(shape => shape.points.all(at => 0.0 <= at.x <= width and 0.0 <= at.y <= height))
}

// The stretch of the page that a text takes up when a browser draws it.
data Span { text: Text, class: Text, size: F64, baseline: F64, left: F64, right: F64 }

fn read_span(line: Str) -> Span? {
  shape = try read_shape(line)
  if shape.tag != "text" { return none }

  size = number_in(attribute(line, "font-size"))
  text = shape.text
    .replace("&lt;", "<")
    .replace("&gt;", ">")
    .replace("&#39;", "'")
    .replace("&quot;", "\"")
    .replace("&amp;", "&")
  width = if line.contains(` textLength="`) {
    number_in(attribute(line, "textLength"))
  } else {
    size * helvetica.width(text, shape.class.contains("bold"))
  }

  at = shape.points[0]
  left = at.x
    - width * match attribute(line, "text-anchor") {
      "middle" => 0.5
      "end" => 1.0
      else => 0.0
    }

  Span { text, class: shape.class, size, baseline: at.y, left, right: left + width }
}

// The texts that run off the page, or into another on their line. Labels and the numbers in lamps
// go where the things are, so in a crowd they may overlap.
pub fn overrunning_texts(svg: Str) -> List<Text> {
  page_width = number_in(attribute(svg, "viewBox").trim_prefix("0 0 "))
  spans = svg.lines().filter_map(read_span)
  in_rows = spans.filter(span => not span.class.starts_with("label") and span.size >= 9.0)
  off_page = spans.filter(span => span.left < 0.0 or span.right > page_width)
  overprinted = in_rows.filter(span => {
    in_rows.any(next => next.baseline == span.baseline and span.left < next.left < span.right)
  })

  (off_page + overprinted).map(span => span.text)
}
