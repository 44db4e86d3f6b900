import ./helvetica

test "a page is sized in millimeters, and grows with its lines" {
  var sheet = Sheet("Plan", "Easter")
  expect sheet.svg().contains(`width="190mm" height="22mm" viewBox="0 0 760 88"`)
  sheet.write_line("More", Font { size: 12.0 })
  expect sheet.svg().contains(`height="26mm"`)
}

test "names are escaped, and a long one is squeezed" {
  var sheet = Sheet("Mary & <Joseph>", "")
  expect sheet.svg().contains(">Mary &amp; &lt;Joseph&gt;</text>")
  expect not sheet.svg().contains("textLength")
  sheet.write_line("Shepherds", Font { max_width: 30.0 })
  expect sheet.svg().contains(`textLength="30"`)
}

test "no character is estimated to be narrower than it's drawn" {
  is_bold = each(false, true)
  for c in helvetica.measured_characters().chars {
    expect text_width("{c}", 1.0) >= helvetica.width("{c}", is_bold)
  }
}
