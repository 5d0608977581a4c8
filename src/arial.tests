// Arial's real widths, in hundredths of the font's size. Nothing here calls the program.

const regular_widths: List<(Int, Text)> = [
  (19, "'"),
  (22, "ijl"),
  (26, "|"),
  (28, ` !,./:;I[\]ft` + "\t"),
  (33, "()-`r\{}"),
  (35, `"`),
  (39, "*"),
  (47, "^"),
  (50, "Jcksvxyz"),
  (56, "#$0123456789?L_abdeghnopqu"),
  (58, "+<=>~"),
  (61, "FTZ"),
  (67, "&ABEKPSVXY"),
  (72, "CDHNRUw"),
  (78, "GOQ"),
  (83, "Mm"),
  (89, "%"),
  (94, "W"),
  (102, "@"),
]

const bold_widths: List<(Int, Text)> = [
  (24, "'"),
  (28, ` ,./I\ijl|` + "\t"),
  (33, "!()-:;[]`ft"),
  (39, "*r\{}"),
  (47, `"`),
  (50, "z"),
  (56, "#$0123456789J_aceksvxy"),
  (58, "+<=>^~"),
  (61, "?FLTZbdghnopqu"),
  (67, "EPSVXY"),
  (72, "&ABCDHKNRU"),
  (78, "GOQw"),
  (83, "M"),
  (89, "%m"),
  (94, "W"),
  (98, "@"),
]

// These are from Liberation Sans, which has Arial's widths, and are rounded up to a multiple of 5.
const regular_beyond_ascii: List<(Int, Text)> = [
  (20, "′\u{2044}\u{2215}"),
  (25, "įĵĺļłſΐίιϊіј‘’‚‛"),
  (30, "¦·ÌÍÎÏìíîïĨĩĪīĬĭĮİıľţŧț\u{37e}\u{387}ΙΪІЇї∙∫"),
  (35, "¡¨²³´¸¹ŀŕŗřˆˇˉ˘˙˚˛˜\u{2dd}΄΅‐‑“”„•\u{2033}‹›‾ℓ▪▫◦"),
  (40, "ª°ºťΊτгѓⁿ"),
  (45, "ĳέεζξкќґ"),
  (50, "çýÿćĉċčĴķĸśŝşšŷźżžșγκλνςЈзстухѕўҐỳ‼↑↓↕↨∂◊♪ﬁﬂ"),
  (55, "¯±¶÷ΓΰυχϋύЃГвнпчьэяєџ‗√≈≠≤≥♠♦"),
  (60, "¢£¤¥§«¬µ»×àáâãäåèéêëðñòóôõöùúûüþāăąđēĕėęěĝğġģĥħĹĻĽĿŁńņňŉŋōŏőũūŭůűųƒǻάήαβδηθμορόЌ"),
  (60, "ЗКабдеийлорцѐёђћѝѳ–†‡₣₤€℮−≡⌂⌐⌠⌡■□○●◘◙♥"),
  (65, "¿ßøďŢŤŦŹŻŽǿȚΖΞΣΤσφЎТУъ∆│"),
  (70, "ÀÁÂÃÄÅÈÉÊËÝÞĀĂĄĒĔĖĘĚĶŚŜŞŠŶŸǺȘΆΑΒΔΕΚΛΡΥΧΫπЀЁЅАБВДЕЛРХЧЬжмỲ♣"),
  (75, "©®ÇÐÑÙÚÛÜĆĈĊČĎĐĤĦĲŃŅŇŊŔŖŘŨŪŬŮŰŲŵΏΗΝΠΩψЄЍЏИЙНПСЦЭЯыюẁẃẅ∑∞∩─┌┐└┘├┤┬┴┼═║╒╓╔╕╖╗╘╙╚╛╜"),
  (75, "╝╞╟╠╡╢╣╤╥╦╧╨╩╪╫╬▀▄█▌▐░▒▓♀♂♫♬"),
  (80, "ÒÓÔÕÖØĜĞĠĢŌŎŐǾΈΌΘΟΦωώОФЪшѲ\u{2126}"),
  (85, "¼½¾ΉΜΨЋМфщњ⅛⅜⅝⅞∏"),
  (90, "æǽΎЂЫ℅"),
  (95, "œŴЖШЩљẀẂẄ☼"),
  (100, "ÆŒǼ—―…‰™←→↔∟▬▲►▼◄"),
  (105, "ЊЮ☺☻"),
  (110, "Љ₧№"),
]

const bold_beyond_ascii: List<(Int, Text)> = [
  (20, "\u{2044}\u{2215}"),
  (25, "′"),
  (30, "¦·ÌÍÎÏìíîïĨĩĪīĬĭĮįİıĵĺļłſΐΙΪίιϊІЇіїј‘’‚‛∙∫"),
  (35, "¡¨²³´¸¹ţŧțˆˇˉ˘˙˚˛˜\u{2dd}\u{37e}΄\u{387}‐‑•‹›‾▪▫◦"),
  (40, "ª°ºľŕŗřⁿ"),
  (45, "έξτгѓґ"),
  (50, "ŀťźżž΅ΊεζзктќҐ“”„\u{2033}ℓ↑↓↕↨∂◊♪"),
  (55, "¯±÷θςэє‗√≈≠≤≥♠♦"),
  (60, "¢£¤¥§«¬µ¶»×àáâãäåçèéêëýÿāăąćĉċčēĕėęěĳĴķĸśŝşšŷƒǻșΓΣΰγκλνυχϋύЃЈГаенпсухчяѐёѕўџỳ–†‡"),
  (60, "‼₣₤€℮−≡⌂⌐⌠⌡■□○●◘◙♥"),
  (65, "¿ßðñòóôõöøùúûüþđĝğġģĥħĹĻĽĿŁńņňŋōŏőŢŤŦũūŭůűųŹŻŽǿȚΖΞΤάήαβδημορόЌЎЗКТУбвдийлорцьђћѝ"),
  (65, "ѳ∆│ﬁﬂ"),
  (70, "ÈÉÊËÝÞĒĔĖĘĚŚŜŞŠŶŸȘΕΛΡΥΧΫσЀЁЅЕЛРХЧỲ♣"),
  (75, "©®ÀÁÂÃÄÅÇÐÑÙÚÛÜĀĂĄĆĈĊČĎďĐĤĦĶŃŅŇŉŊŔŖŘŨŪŬŮŰŲǺΆΑΒΔΗΚΝΠφψЄЍЏАБВДИЙНПСЦЬЭЯжмъ∑∞∩─┌┐└┘"),
  (75, "├┤┬┴┼═║╒╓╔╕╖╗╘╙╚╛╜╝╞╟╠╡╢╣╤╥╦╧╨╩╪╫╬▀▄█▌▐░▒▓♀♂♫♬"),
  (80, "ÒÓÔÕÖØĜĞĠĢĲŌŎŐŵǾΘΟΩπОѲẁẃẅ\u{2126}"),
  (85, "¼½¾ΈΌΏΜΦΨωώМФшщыю⅛⅜⅝⅞∏"),
  (90, "æǽЂЋЖЪф℅"),
  (95, "œŴΉΎњẀẂẄ☼"),
  (100, "ÆŒǼШЫљ—―…‰™←→↔∟▬▲►▼◄"),
  (105, "ЩЮ☺☻"),
  (110, "ЉЊ₧"),
  (115, "№"),
]

// Arial has no emoji. This is their width in Noto Color Emoji.
pub const emoji_width = 125

const regular = regular_widths + regular_beyond_ascii
const bold = bold_widths + bold_beyond_ascii

pub fn characters() -> List<Char> { regular.flat_map(entry => entry.1.char_list()) }

pub fn width(text: Str, font_size: Int, is_bold: Bool) -> Int {
  widths = if is_bold { bold } else { regular }
  hundredths = text.char_list().sum(c => {
    if c == '📚' { return emoji_width }

    widths.first_where(entry => entry.1.contains("{c}"))?.0 else panic("no width for {c}")
  })

  hundredths * font_size / 100
}
