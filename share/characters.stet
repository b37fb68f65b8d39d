// Which characters count as letters and digits, for each job that has to ask. The jobs differ on
// purpose, and characters.tests sets them side by side.
import unicode

// ## Digits

// Only 0 to 9. A year or a serial number is written in these, so it's taken off FY27 and not PM₁₀.
pub fn is_plain_digit(c: Char) -> Bool { c.is_digit() }

pub fn is_subscript(c: Char) -> Bool { c is '₀'..='₉' }

// A digit in an acronym, a time or a search, where CO₂ is CO2. A superscript isn't one, since it's
// likelier to be a footnote's mark.
pub fn is_digit_or_subscript(c: Char) -> Bool { is_plain_digit(c) or is_subscript(c) }

// ## In an acronym

// A letter that has a case, a digit, or a mark that could be an accent on one. A script with no
// capitals can't spell an acronym, and may put no spaces around one, so its letters end the word.
pub fn is_acronym_char(c: Char) -> Bool {
  if is_emoji_among_letters(c) { return false }
  if is_mark(c) { return not is_thai(c) }
  unicode.is_upper(c) or unicode.is_lower(c) or is_digit_or_subscript(c)
}

pub fn is_joiner(c: Char) -> Bool { c is '&' | '/' | '-' | '.' }

// ## In a link or an email address

// A letter, a mark or a digit of any script, since a name such as ที่.com needs no capitals. Unicode
// would let in ℹ too, but a memo's emoji are overwritten before its addresses are looked for.
pub fn is_address_char(c: Char) -> Bool { unicode.is_word_char(c) or is_subscript(c) }

// Whether an @ straight after this is enough to make an email address.
pub fn can_end_mailbox(c: Char) -> Bool { is_address_char(c) and not is_thai(c) }

pub fn is_hyphen(c: Char) -> Bool { c is '-' | '\u{2010}' | '\u{2011}' }

// ## In a meaning

// A letter or a decimal digit of any script, since 株式会社 is a meaning. A mark or a subscript
// says nothing by itself.
pub fn is_meaningful(c: Char) -> Bool { unicode.is_letter(c) or unicode.is_digit(c) }

// ## Marks, Thai and emoji

// A mark, such as an accent or a Thai tone, belongs to the character before it.
pub fn is_mark(c: Char) -> Bool { unicode.mark_category(c) is not none }

// Thai has no spaces between its words, and many of them end in a mark. What follows Thai has to be
// read as it would be after 👉. So a Thai mark is never an accent in an acronym, and the @ in
// ติดต่อ@HR only calls on HR.
fn is_thai(c: Char) -> Bool { unicode.script(c) is :thai }

// Whether `c` is part of an emoji, but could pass for text. A keycap such as 1️⃣ begins with an
// ordinary character, so only what comes after it can tell.
pub fn is_disguised_emoji(c: Char, after: Str) -> Bool {
  is_emoji_among_letters(c)
    or (c is '0'..='9' | '#' and after.trim_prefix("\u{fe0f}").starts_with("\u{20e3}"))
}

// Unicode counts these as letters or marks. They're the emoji that look like letters, the two
// invisible marks that choose an emoji's style, and the frame that makes a keycap of a digit.
fn is_emoji_among_letters(c: Char) -> Bool {
  c is 'ℹ' | 'Ⓜ' | '🅰' | '🅱' | '🅾' | '🅿' | '\u{fe0e}' | '\u{fe0f}' | '\u{20e3}'
}
