// Estimates how wide a line of text is, in pixels. The viewer chooses the font, so the estimate
// errs on the wide side.
import unicode

// An emoji is allowed at least this percentage of the font's size.
const min_emoji_percent = 130

// The first and last code point of each range.
const emoji_ranges: List<Int> = unicode.property_ranges("Emoji") else panic("Unicode lists emoji")

pub fn of(text: Str, font_size: Int) -> Int {
  var percent = 0

  // A font draws joined emoji apart if it has no picture for them together.
  for unjoined in text.split_text("\u{200d}") {
    for piece in unicode.graphemes(unjoined) {
      as_text = piece.char_list().sum(c => percent_of(c))
      is_emoji = piece.chars.any(c => makes_emoji(c))
      percent += if is_emoji { max(as_text, min_emoji_percent) } else { as_text }
    }
  }

  (percent * font_size).ceil_div(100)
}

// Returns a character's width, as a percentage of the font's size.
fn percent_of(c: Char) -> Int {
  match c {
    'M' | 'W' | 'm' | 'w' | '—' | '…' | '@' | '%' => 105
    ' ' | 'i' | 'j' | 'l' | '.' | ',' | '\'' => 35
    'a'..='z' => 58
    else => 80 * unicode.char_width(c)
  }
}

// Unicode lists the digits, # and * as emoji, but they need a selector or a keycap after them. Any
// other may be drawn as a picture without one.
fn makes_emoji(c: Char) -> Bool {
  c is '\u{fe0f}' | '\u{20e3}'
    or (Int(c) >= 128 and emoji_ranges.chunks(2).any(range => range[0] <= Int(c) <= range[1]))
}
