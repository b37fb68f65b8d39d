// What some letters stand for, and who uses them that way.
import unicode
import ./characters { is_meaningful }
import ./typography { plain }

pub type Scope = company | department(id: Text)

// A scope as text, for an index or a form's field.
pub fn Scope.id(self) -> Text {
  match self {
    :company => "company"
    :department(id) => id
  }
}

pub fn Scope.from_id(id: Str) -> Scope {
  if id == "company" { :company } else { :department(id) }
}

pub const company_wide = "Company-wide"

// A type's message can't have a hole, so `Expansion` and `Note` also write these out.
pub const max_expansion_chars = 120
pub const max_note_chars = 400

pub type Expansion = Text
  where not unicode.trim(it).is_empty() and it.char_count() <= max_expansion_chars,
    "Say what it stands for, in up to 120 characters."

// This isn't part of `Expansion`, since earlier releases saved meanings that fail it.
pub fn says_something(expansion: Str) -> Bool {
  for c in expansion.chars {
    if is_meaningful(c) { return true }
  }

  false
}

pub const says_nothing_message = "A meaning needs at least one letter or digit."

pub type Note = Text where it.char_count() <= max_note_chars, "Keep the note to 400 characters."

pub data Wording { expansion: Expansion, note: Note = "" }

pub fn Wording.trimmed(self) -> Wording {
  Wording { expansion: unicode.trim(@expansion), note: unicode.trim(@note) }
}

// An approved meaning. `used_by` is its scope's name.
pub data Meaning {
  key id: Text,
  letters: Text,
  expansion: Text,
  note: Text,
  scope: Scope,
  used_by: Text,
}

// Expansions that have the same key are the same meaning. It ignores case, spacing and hyphens.
pub fn meaning_key(expansion: Str) -> Text {
  unicode.words(plain(unicode.lower(expansion)).replace("-", " ")).join(" ")
}

expect meaning_key(" Point-of-Sale ") == meaning_key("point of  sale")
expect meaning_key("C++") != meaning_key("C")
