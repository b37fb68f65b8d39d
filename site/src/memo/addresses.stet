// Spelling out part of a link or an email address would break it.
import unicode
import /share/characters { can_end_mailbox, is_acronym_char, is_address_char, is_hyphen, is_mark }
import /share/typography { plain }
import ./spans { Span, blank_out, first_char_is, last_char_is, runs_in }

// Blanks out each address, from its start to the next white space, < or >.
pub fn without_addresses(text: Str) -> Text {
  var addresses = List<Span>()
  for run in runs_in(text, c => not c.is_space() and c is not '<' | '>') {
    start = address_start(text[run.start..run.end]) else continue
    addresses.push(Span { start: run.start + start, end: run.end })
  }

  blank_out(text, addresses)
}

const path_marks = ascii_set("/?#")

// An email address may have what looks like a link in it, and a link's path may have an @.
fn address_start(text: Str) -> Int? {
  link = link_start(text) else return email_start(text)
  (host, _) = text[link..].cut_in(path_marks)
  min(link, email_start(text[..link + host.size]) else link)
}

// Finds the first mark that gives a link away, and looks back from there.
fn link_start(text: Str) -> Int? {
  for (at, c) in unicode.char_indices(text) {
    is_link = match c {
      ':' => text[at..].starts_with("://")
      '.' => ends_with_www(text[..at]) and first_char_is(text[at + 1..], is_address_char)
      '/' => ends_with_dotted_name(text[..at])
      else => false
    }

    if is_link { return name_start(text[..at]) }
  }

  none
}

// "Awww" is another word, but Thai or Chinese may run straight into a "www".
fn ends_with_www(text: Str) -> Bool {
  unicode.split_suffix_where(text, is_acronym_char).1.equals_no_case_ascii("www")
}

// Its last part has to be two or more small letters, so "H.R./PO" is no link.
fn ends_with_dotted_name(text: Str) -> Bool {
  (earlier, last_part) = unicode.split_suffix_where(text, c => unicode.is_lower(c) or is_mark(c))
  stem = earlier.strip_suffix(".") else return false
  plain(last_part).char_count() >= 2 and last_char_is(stem, is_address_char)
}

// Says how far a name reaches. It stops at a script with no capitals, which may be the prose
// between an acronym and an address, as in "HR请看www.example.com".
fn is_name_char(c: Char) -> Bool {
  is_acronym_char(c) or is_hyphen(c) or c is '.' | '_' | '+' | '&'
}

// Where the scheme or the dotted name at the end of the text begins. An ellipsis is no part of one.
fn name_start(text: Str) -> Int {
  (_, name) = unicode.split_suffix_where(text, is_name_char)
  text.size - (name.cut_last_text("..").1 else name).size
}

fn email_start(text: Str) -> Int? {
  for (at, c) in unicode.char_indices(text) {
    if c != '@' or is_handle(text[..at], text[at + 1..]) { continue }
    start = after_open_bracket(text[..at]) else 0
    if start < at { return start }
  }

  none
}

// Whether the @ between these only calls on someone, as in "cc:@HR".
fn is_handle(before: Str, after: Str) -> Bool {
  (name, _) = unicode.split_prefix_where(after, is_name_char)
  not last_char_is(before, can_end_mailbox) and not name.trim_suffix(".").has('.')
}

// The position after the last ( or [ that's still open at the end of the text.
fn after_open_bracket(text: Str) -> Int? {
  var closed = 0, rest = text
  while rest.next_back() is some(c) {
    match c {
      ')' | ']' => closed += 1
      '(' | '[' if closed > 0 => closed -= 1
      '(' | '[' => return rest.size + 1
      else => continue
    }
  }

  none
}
