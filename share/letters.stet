// What counts as an acronym, and when two spellings are the same one.
import unicode
import ./typography { is_emoji_part, is_mark, is_subscript, plain, with_plain_digits }

pub const max_letters = 16

pub type Letters = Text
  where is_acronym(it.trim()), "Enter one acronym with its capitals, such as PO, P&L, SaaS or Q3."

pub fn is_digit(c: Char) -> Bool { c.is_digit() or is_subscript(c) }

// A script with no capitals can't spell an acronym, and may put no spaces around one.
pub fn is_word_char(c: Char) -> Bool {
  if is_emoji_part(c) { return false }
  if is_mark(c) { return unicode.script(c) is not :thai }
  unicode.is_upper(c) or unicode.is_lower(c) or is_digit(c)
}

pub fn is_joiner(c: Char) -> Bool { c is '&' | '/' | '-' | '.' }

pub fn count_chars(word: Str, matches: fn(Char) -> Bool) -> Int {
  var count = 0
  for c in word.chars {
    if matches(c) { count += 1 }
  }

  count
}

// One capital isn't enough, or the first word of every sentence would do.
pub fn is_acronym(word: Str) -> Bool {
  capitals = count_chars(word, unicode.is_upper)
  has_digit = count_chars(word, is_digit) > 0
  word.char_count() <= max_letters
    and (capitals >= 2 or (capitals == 1 and has_digit))
    and is_joined_up(word.strip_suffix(".") else word)
}

// Whether the text is just letters and digits with their marks, and single joiners between them.
fn is_joined_up(text: Str) -> Bool {
  var is_in_word = false
  for c in text.chars {
    if not is_word_char(c) and not is_joiner(c) { return false }
    if not is_in_word and (is_joiner(c) or is_mark(c)) { return false }
    is_in_word = is_word_char(c)
  }

  is_in_word
}

// Takes the plural's s off "KPIs", but leaves "DevOps" and "POS" alone.
pub fn singular(word: Str) -> Str {
  stem = word.strip_suffix("s") else return word
  (_, capitals) = unicode.split_suffix_where(stem, c => unicode.is_upper(c) or is_digit(c))
  if capitals.is_empty() { word } else { stem }
}

// Spellings that have the same key are the same acronym.
pub fn key_of(word: Str) -> Text {
  unicode.upper(singular(with_plain_digits(plain(word)).replace(".", "")))
}
