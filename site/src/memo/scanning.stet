// Finds the acronyms in a memo.
import unicode
import /share/characters { is_acronym_char, is_plain_digit }
import /share/letters { count_chars, is_acronym, key_of, max_letters, singular }
import /share/typography { plain }
import ./addresses { without_addresses }
import ./marks { without_stray_marks }
import ./spans { Span, merged, runs_in }
import ./times { without_times }

// One appearance of an acronym, by its bytes in the memo. `letters` leaves out any ending, so it's
// "KPI" for "KPIs", and "FY" for "FY27".
pub data Mention { start: Int, end: Int, letters: Text }

// `known` has the keys that are in the dictionary.
pub fn mentions_in(memo: Str, known: Set<Text>) -> List<Mention> {
  // Each pass overwrites what isn't prose, byte for byte, so positions stay those of the memo.
  // Marks go first, since the other two look at what comes just before an address or a time.
  // Times go last, or blanking the PM of "example.com/5PM/HR" would cut that link in two.
  prose = without_times(without_addresses(without_stray_marks(memo)))
  var mentions = List<Mention>()
  for chunk in runs_in(prose, c => not c.is_space()) {
    at = chunk.start
    for found in mentions_in_chunk(prose[at..chunk.end], known) {
      mentions.push(Mention { ..found, start: at + found.start, end: at + found.end })
    }
  }

  mentions
}

// A chunk is whatever lies between two spaces, such as "(HR/IT),".
fn mentions_in_chunk(chunk: Str, known: Set<Text>) -> List<Mention> {
  // Most chunks have no capital, and skipping them saves most of the work.
  if count_chars(chunk, unicode.is_upper) == 0 { return [] }

  words = words_in(chunk, known)
  var mentions = List<Mention>(), done = 0
  for i, word in words {
    if word.start < done { continue }
    found = longest_known(chunk, words[i..], known) else guess(chunk, word, known) else continue
    done = found.end + ending_size(chunk[found.start..found.end], chunk[found.end..])
    mentions.push(Mention { ..found, end: done })
  }

  mentions
}

// Splits at punctuation, but keeps "FP&A", "U.S" and "A/B" whole. The tightest bonds go first, so
// that the D and the P of "R&D/P&L" no longer stand alone when its slash is reached.
fn words_in(chunk: Str, known: Set<Text>) -> List<Span> {
  var words = runs_in(chunk, is_acronym_char)
  words = merged(words, (left, right) => is_contraction(chunk[left.start..right.end]))
  words.retain(word => not is_contraction(chunk[word.start..word.end]))
  words = merged(words, (left, right) => chunk[left.end..right.start] == "&")
  words = merged(words, (left, right) => is_pair(chunk[left.start..right.end], '.'))
  words = with_compounds(chunk, words, known)
  merged(words, (left, right) => is_pair(chunk[left.start..right.end], '/'))
}

// A shouted "DON'T", or a list of "DON'Ts", has nothing to do with a director of nursing.
fn is_contraction(word: Str) -> Bool {
  text = plain(word).upper_ascii()
  text.ends_with("N'T") or text.ends_with("N'TS")
}

fn is_pair(text: Str, joiner: u8) -> Bool { text.has(joiner) and plain(text).char_count() == 3 }

// Only the dictionary can say that the 2 in "W-2/W-4" belongs to the W before it. Its "A/B" doesn't
// count, or that would be cut out of "A/B/C".
fn with_compounds(chunk: Str, parts: [Span], known: Set<Text>) -> List<Span> {
  var words = List<Span>(), done = 0
  for i, part in parts {
    if part.start < done { continue }
    done = part.end
    if i + 1 < parts.size
        and longest_known(chunk, parts[i..], known) is some(found)
        and found.letters.split('/').list().any(side => side.char_count() > 1) {
      done = found.end
    }

    words.push(Span { start: part.start, end: done })
  }

  words
}

// Prefers "CI/CD" to "CI", if the dictionary has both.
fn longest_known(chunk: Str, words: [Span], known: Set<Text>) -> Mention? {
  start = (try words.first()).start
  for word in reverse words[..min(words.size, max_letters / 2)] {
    found = known_letters(plain(chunk[start..word.end]), known) else continue
    return Mention { start, end: word.end, letters: found }
  }

  none
}

// Only the dictionary can say that the s of "MScs" is a plural's, and that of "DevOps" isn't.
fn known_letters(text: Str, known: Set<Text>) -> Text? {
  if is_known(text, known) { return singular(text) }
  stem = try text.strip_suffix("s")
  if is_known(stem, known) { stem } else { none }
}

fn is_known(text: Str, known: Set<Text>) -> Bool { is_acronym(text) and known.has(key_of(text)) }

// Decides about a word that the dictionary doesn't have as it's written.
fn guess(chunk: Str, word: Span, known: Set<Text>) -> Mention? {
  text = plain(chunk[word.start..word.end])
  stem = without_number(singular(text))
  if not is_acronym(stem) { return none }
  if not known.has(key_of(stem)) and is_ordinary_word(stem) { return none }
  Mention { start: word.start, end: word.end, letters: stem }
}

// Takes the year off "FY27" and the serial number off "PO10442". One digit, as in "EC2", stays,
// and so does a subscript, as in "PM₁₀".
fn without_number(word: Str) -> Str {
  (stem, number) = unicode.split_suffix_where(word, is_plain_digit)
  if number.size >= 2 { stem } else { word }
}

const longest_guess = 8

// Whether this is likelier to be a name like "McKay", a label like "B2", or a word that's being
// shouted.
fn is_ordinary_word(word: Str) -> Bool {
  key = key_of(word)
  count_chars(word, unicode.is_upper) < max(2, count_chars(word, unicode.is_lower))
    or key.char_count() > longest_guess
    or often_shouted.words().list().has(key)
}

const often_shouted = """
  ACTION AGENDA ALL AND ARE BCC BUT CC DATE DRAFT FINAL FOR FROM FW FWD MEMO MUST NEVER NEW NO NOT
  NOTE NOTICE NOW OF OK ONLY PLEASE RE READ REMINDER REQUIRED STAFF SUBJECT SUMMARY THAT THE THIS TO
  TODAY UPDATE URGENT VERY WARNING WILL WITH YOU YOUR II III
  """

// The last dot of "U.S." and the ending of "CEO's" stay with their acronym, ahead of its meaning.
fn ending_size(word: Str, rest: Str) -> Int {
  if word.has('.') and rest.starts_with(".") { return 1 }
  for possessive in ["'s", "’s"] {
    after = rest.strip_prefix(possessive) else continue
    if unicode.split_prefix_where(after, is_acronym_char).0.is_empty() { return possessive.size }
  }

  0
}
