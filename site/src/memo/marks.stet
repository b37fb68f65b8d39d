// An emoji such as ⚠️ ends in a mark, and so do words in many scripts. It's no accent on what
// follows.
import unicode
import /share/characters { is_acronym_char, is_address_char, is_disguised_emoji, is_mark }

// Overwrites the emoji and the marks that would pass for part of an acronym, a time or an address.
pub fn without_stray_marks(text: Str) -> Text {
  claim result.size == text.size

  if text.is_ascii() { return text }

  // `base` is what a mark would be on, if one came next.
  var cleaned = "", base = Char(' ')
  for (at, c) in unicode.char_indices(text) {
    if is_disguised_emoji(c, text[at + c.utf8_size()..]) {
      base = '*'
      cleaned.add(stand_in(c, base))
    } else if is_mark(c) and is_acronym_char(c) and not is_acronym_char(base) {
      cleaned.add(stand_in(c, base))
    } else {
      base = c
      cleaned.push_char(c)
    }
  }

  cleaned
}

// Returns text with as many bytes as `c`, since a mention is found by its bytes in the memo. That's
// usually a row of *, which is read as 👉 is. But a * would break a link's name such as हिंदी.com,
// so a mark on a letter becomes that letter again, if the two are the same size.
fn stand_in(c: Char, base: Char) -> Text {
  if is_address_char(base) and base.utf8_size() == c.utf8_size() { return "{base}" }
  "*".repeat(c.utf8_size())
}
