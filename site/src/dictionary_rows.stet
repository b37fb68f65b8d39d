// The dictionary's table only looks for a search's words as they were typed. So each row also holds
// those of the words that it has in another spelling.
import fields
import text_search
import unicode
import ../../share/characters { is_digit_or_subscript }
import ../../share/letters { count_chars, key_of }
import ../../share/meanings { Meaning }
import ../../share/typography { with_plain_digits }

pub data Row {
  id: Text,
  letters: Text,
  expansion: Text,
  note: Text,
  used_by: Text,
  is_company_wide: Bool,
  also_found_by: Text,
}

pub Row is fields.Fields

pub fn rows_of(all: [Meaning], other_spellings: Map<Text, Text>) -> List<Row> {
  all.map(meaning => {
    Meaning { id, letters, expansion, note, scope, used_by } = meaning
    also_found_by = other_spellings.get(id) else ""
    Row { id, letters, expansion, note, used_by, is_company_wide: scope is :company, also_found_by }
  })
}

// The words of the search that each meaning has only in another spelling, by its id. That's usually
// none, and then the rows stay as they are, which saves the table from sorting them again.
pub fn other_spellings(all: [Meaning], search: Str) -> Map<Text, Text> {
  var found = Map<Text, Text>()
  for word in unicode.words(search) {
    (keys, has_digit) = (keys_meant_by(word), count_chars(word, is_digit_or_subscript) > 0)
    for meaning in all {
      is_respelled =
        keys.has(loose_key(meaning.letters)) and not text_search.contains(meaning.letters, word)
      if is_respelled or (has_digit and has_with_other_digits(meaning, word)) {
        found.get_or_insert(meaning.id, "").add(" {word}")
      }
    }
  }

  found
}

// A search ignores accents.
fn loose_key(letters: Str) -> Text { text_search.fold(key_of(letters)) }

// In small letters, an s may or may not be a plural's, so "pos" finds both POS and PO.
fn keys_meant_by(word: Str) -> List<Text> {
  undotted = word.replace(".", "")
  [loose_key(undotted), loose_key(undotted.strip_suffix("s") else undotted)]
}

// Whether the row has the word once subscripts are read as digits, where either has any.
fn has_with_other_digits(meaning: Meaning, word: Str) -> Bool {
  plain_word = with_plain_digits(word)
  [meaning.letters[..], meaning.expansion, meaning.note, meaning.used_by].any(cell => {
    plain_cell = with_plain_digits(cell)
    (plain_word != word or plain_cell != cell) and text_search.contains(plain_cell, plain_word)
  })
}
