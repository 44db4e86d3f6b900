// How wide a browser draws text in the drawings' font. The program has its own, rougher estimate.

// Characters, and their regular and bold widths in thousandths of the font's size. These were
// measured in Chromium with Liberation Sans, which is made to match Helvetica and Arial.
const widths: List<(Text, Int, Int)> = [
  ("'", 191, 238),
  ("ijl", 222, 278),
  ("|", 260, 280),
  (" ,./I\\", 278, 278),
  ("!:;[]ft", 278, 333),
  ("()-`", 333, 333),
  ("r", 333, 389),
  ("\{}", 334, 389),
  ("\"", 355, 474),
  ("*", 389, 389),
  ("°", 400, 400),
  ("^", 469, 584),
  ("z", 500, 500),
  ("Jcksvxy", 500, 556),
  ("#$0123456789_ae", 556, 556),
  ("?Lbdghnopqu", 556, 611),
  ("+<=>~", 584, 584),
  ("FTZ", 611, 611),
  ("EPSVXYÉ", 667, 667),
  ("&ABK", 667, 722),
  ("CDHNRU", 722, 722),
  ("w", 722, 778),
  ("GOQ", 778, 778),
  ("щ", 823, 844),
  ("M", 833, 833),
  ("m", 833, 889),
  ("%æ", 889, 889),
  ("W", 944, 944),
  ("Ю", 1010, 1031),
  ("@", 1015, 975),
]

pub fn measured_characters() -> Text { widths.map(row => row.0).join("") }

// The result is in multiples of the font's size.
pub fn width(text: Str, is_bold: Bool) -> F64 {
  thousandths = text.char_list().sum(c => {
    (_, regular, bold) =
      widths.first_where(row => row.0.chars.has(c)) else panic("{c} wasn't measured")
    if is_bold { bold } else { regular }
  })

  F64(thousandths) / 1000.0
}
