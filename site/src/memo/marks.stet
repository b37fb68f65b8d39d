// An emoji such as ⚠️ ends in a mark, and so do words in many scripts. It's no accent on what
// follows.
import unicode
import /share/letters { is_word_char }
import /share/typography { is_emoji_part, is_mark }

// Overwrites the emoji and the marks that would pass for part of an acronym, a time or an address.
pub fn without_stray_marks(text: Str) -> Text {
  claim result.size == text.size

  if text.is_ascii() { return text }

  var cleaned = "", base = Char(' ')
  for (at, c) in unicode.char_indices(text) {
    if is_emoji_part(c) or is_keycap(text[at..]) {
      base = '*'
      cleaned.add(stand_in(c, base))
    } else if is_mark(c) and is_word_char(c) and not is_word_char(base) {
      cleaned.add(stand_in(c, base))
    } else {
      base = c
      cleaned.push_char(c)
    }
  }

  cleaned
}

// A row of * is read as 👉 is. But a link's name may be in any script, so a mark on a letter is
// read as more of that word.
fn stand_in(c: Char, base: Char) -> Text {
  if unicode.is_word_char(base) and base.utf8_size() == c.utf8_size() { return "{base}" }
  "*".repeat(c.utf8_size())
}

fn is_keycap(text: Str) -> Bool {
  text[0] is '0'..='9' | '#' and text[1..].trim_prefix("\u{fe0f}").starts_with("\u{20e3}")
}
