// Word processors, phones and PDFs each have their own codes for what a reader sees as one text.
import unicode

// Writes each hyphen, apostrophe and accented letter in just one way. A dash isn't a hyphen.
pub fn plain(text: Str) -> Text {
  if text.is_ascii() { return text }
  unicode.nfc(text).replace("\u{2010}", "-").replace("\u{2011}", "-").replace("’", "'")
}

pub fn is_hyphen(c: Char) -> Bool { c is '-' | '\u{2010}' | '\u{2011}' }
