test "at 1:100, a meter is 10 mm both ways, and y is upward" {
  view = View([vec2(-8.0, -3.0), vec2(8.0, 7.0)], :meters, 0.0)
  expect view.ratio == 100
  expect view.on_page(vec2(1.0, 1.0)) - view.on_page(vec2(0.0, 0.0)) == vec2(40.0, -40.0)
}

test "a room of any size fits the page at the scale that's stated" {
  corner = vec2(each(0.001, 3.0, 58.0, 2000.0), each(0.001, 40.0, 2000.0))
  unit = each(Unit.all)
  view = View([vec2(0.0, 0.0), corner], unit, 0.0)
  size = view.on_page(corner) - view.on_page(vec2(0.0, 0.0))
  expect size.x <= max_width and -size.y <= max_height
  expect (size.x / 4.0 * F64(view.ratio) / unit.millimeters).is_near(corner.x, 1e-6)

  var sheet = Sheet("", "")
  view.draw_frame(edit sheet)
  expect sheet.svg().contains("Scale 1:{view.ratio} ")
}

test "labels of one point don't overlap" {
  var view = View([vec2(0.0, 0.0), vec2(9.0, 9.0)], :meters, 0.0), sheet = Sheet("", "")
  for _ in 0..8 { view.label(edit sheet, vec2(300.0, 300.0), "Shepherd", "") }
  for index, place in view.taken {
    expect not view.taken[..index].any(other => overlap(place, other))
  }
}

test "even in a crowd, labels stay out of what's above the view" {
  var view = View([vec2(0.0, 0.0), vec2(9.0, 9.0)], :meters, 100.0), sheet = Sheet("", "")
  for _ in 0..40 {
    view.label(edit sheet, view.on_page(vec2(4.0, 9.0)), "Shepherd", "")
  }

  expect view.taken.all(place => place.low.y >= 100.0)
}
