// What counts as an acronym, and when two spellings are the same one.
import unicode
import ./characters { is_acronym_char, is_digit_or_subscript, is_joiner, is_mark }
import ./typography { plain, with_plain_digits }

pub const max_letters = 16

pub type Letters = Text
  where is_acronym(it.trim()), "Enter one acronym with its capitals, such as PO, P&L, SaaS or Q3."

pub fn count_chars(word: Str, matches: fn(Char) -> Bool) -> Int {
  var count = 0
  for c in word.chars {
    if matches(c) { count += 1 }
  }

  count
}

// One capital isn't enough, or the first word of every sentence would do.
pub fn is_acronym(word: Str) -> Bool {
  capitals = count_chars(word, unicode.is_upper)
  has_digit = count_chars(word, is_digit_or_subscript) > 0
  word.char_count() <= max_letters
    and (capitals >= 2 or (capitals == 1 and has_digit))
    and is_joined_up(word.strip_suffix(".") else word)
}

// Whether the text is just letters and digits with their marks, and single joiners between them.
fn is_joined_up(text: Str) -> Bool {
  var is_in_word = false
  for c in text.chars {
    if not is_acronym_char(c) and not is_joiner(c) { return false }
    if not is_in_word and (is_joiner(c) or is_mark(c)) { return false }
    is_in_word = is_acronym_char(c)
  }

  is_in_word
}

// Takes the plural's s off "KPIs", but leaves "DevOps" and "POS" alone.
pub fn singular(word: Str) -> Str {
  stem = word.strip_suffix("s") else return word
  (_, capitals) =
    unicode.split_suffix_where(stem, c => unicode.is_upper(c) or is_digit_or_subscript(c))
  if capitals.is_empty() { word } else { stem }
}

// Spellings that have the same key are the same acronym.
pub fn key_of(word: Str) -> Text {
  unicode.upper(singular(with_plain_digits(plain(word)).replace(".", "")))
}
