// An SVG can't measure its own text, so this estimates widths for Helvetica and Arial. The
// estimates run a little wide. For a script that those fonts lack, they're only a guess.
import unicode

pub fn width(text: Str, font_size: Int, is_bold: Bool = false) -> Int {
  var hundredths = 0
  for c in text.chars {
    hundredths += advance(c) + if is_bold { 5 } else { 0 }
  }

  (hundredths * font_size).ceil_div(100)
}

// Arial's letters and signs outside ASCII that are wider than the rest.
const wide = "¼½¾æǽΉΎΜΨЂЋМЪфщњ".char_list()
const widest = "ÆŒœŴǼẀẂẄЉЊЖШЩЫЮљ―‰₧".char_list()

// In hundredths of the font's size.
fn advance(c: Char) -> Int {
  match c {
    ' ' | '\t' | 'i' | 'j' | 'l' | 'f' | 't' | 'I' | '.' | ',' | ':' | ';' | '!' | '\'' | '/' => 29
    'r' | '-' | '(' | ')' => 36
    '"' | '“' | '”' => 45
    'G' | 'O' | 'Q' => 78
    'm' | 'M' | 'w' => 86
    '%' => 89
    'W' | '@' | '…' | '—' => 102
    'a'..='z' | '0'..='9' => 56
    'A'..='Z' => 74
    '\u{2100}'..='\u{2bff}' | '\u{1f000}'..='\u{1faff}' => 130  // signs, arrows and emoji
    '\u{fe0f}' => 70  // It turns the character before it into an emoji.
    _ if wide.has(c) => 90
    _ if widest.has(c) => 110
    else => if unicode.char_width(c) == 2 { 110 } else { 80 * unicode.char_width(c) }
  }
}

test "an estimate is a little over Arial's real width" {
  expect 523 <= width("contributors", 100) <= 600
  expect 467 <= width("Blurb WM", 100, is_bold: true) <= 530
  expect width("書名", 100) >= 200
}
