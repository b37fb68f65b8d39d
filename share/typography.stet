// Word processors, phones and PDFs each have their own codes for what a reader sees as one text.
import unicode
import ./characters { is_subscript }

// Writes each hyphen, apostrophe and accented letter in just one way. A dash isn't a hyphen.
pub fn plain(text: Str) -> Text {
  if text.is_ascii() { return text }
  unicode.nfc(text).replace("\u{2010}", "-").replace("\u{2011}", "-").replace("’", "'")
}

// Writes CO₂ as CO2.
pub fn with_plain_digits(text: Str) -> Text {
  if text.is_ascii() { return text }

  var written = ""
  for c in text.chars {
    if is_subscript(c) { written.add("{Int(c) - Int(Char('₀'))}") } else { written.push_char(c) }
  }

  written
}
