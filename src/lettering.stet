// An SVG can't measure its own text, so this estimates widths for Helvetica and Arial. The
// estimates run a little wide.
import unicode

pub fn width(text: Str, font_size: Int, is_bold: Bool = false) -> Int {
  var hundredths = 0
  for c in text.chars {
    hundredths += advance(c) + if is_bold { 5 } else { 0 }
  }

  (hundredths * font_size).ceil_div(100)
}

// In hundredths of the font's size.
fn advance(c: Char) -> Int {
  match c {
    ' ' | 'i' | 'j' | 'l' | 'f' | 't' | 'I' | '.' | ',' | ':' | ';' | '!' | '\'' | '/' => 29
    'r' | '-' | '(' | ')' | '“' | '”' => 36
    '"' => 42
    'G' | 'O' | 'Q' => 78
    'm' | 'M' | 'w' => 86
    '%' => 89
    'W' | '@' | '…' | '—' => 102
    'a'..='z' | '0'..='9' => 56
    'A'..='Z' => 74
    else => if unicode.char_width(c) == 2 { 110 } else { 80 * unicode.char_width(c) }
  }
}

test "an estimate is a little over Arial's real width" {
  expect 523 <= width("contributors", 100) <= 600
  expect 467 <= width("Blurb WM", 100, is_bold: true) <= 530
  expect width("書名", 100) >= 200
}
