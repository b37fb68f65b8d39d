// Word processors, phones and PDFs each have their own codes for what a reader sees as one text.
import unicode

// Writes each hyphen, apostrophe and accented letter in just one way. A dash isn't a hyphen.
pub fn plain(text: Str) -> Text {
  if text.is_ascii() { return text }
  unicode.nfc(text).replace("\u{2010}", "-").replace("\u{2011}", "-").replace("’", "'")
}

pub fn is_hyphen(c: Char) -> Bool { c is '-' | '\u{2010}' | '\u{2011}' }

// A mark, such as an accent or a Thai tone, belongs to the character before it.
pub fn is_mark(c: Char) -> Bool { unicode.mark_category(c) is not none }

// Unicode counts these as letters or marks. They're the emoji that look like letters, the two
// invisible marks that choose an emoji's style, and the frame that makes a keycap of a digit.
pub fn is_emoji_part(c: Char) -> Bool {
  c is 'ℹ' | 'Ⓜ' | '🅰' | '🅱' | '🅾' | '🅿' | '\u{fe0e}' | '\u{fe0f}' | '\u{20e3}'
}

pub fn is_subscript(c: Char) -> Bool { c is '₀'..='₉' }

// Writes CO₂ as CO2. A superscript stays, since it's likelier to be a footnote's mark.
pub fn with_plain_digits(text: Str) -> Text {
  if text.is_ascii() { return text }

  var written = ""
  for c in text.chars {
    if is_subscript(c) { written.add("{Int(c) - Int(Char('₀'))}") } else { written.push_char(c) }
  }

  written
}
