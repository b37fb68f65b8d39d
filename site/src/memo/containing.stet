// Lemmas which say that a text still has some words after more is added to it.

pub proof fn kept_between(before: [u8], text: [u8], after: [u8], words: [u8]) {
  require text.contains(words)

  claim (before + text + after).contains(words)

  prove every at in 0..=text.size {
    if appears_at(text, words, at) { appears_at(before + text + after, words, before.size + at) }
  }
}

pub proof fn kept_by_join(parts: [[u8]], separator: [u8], at: Int) {
  require 0 <= at < parts.size

  claim parts.join(separator).contains(parts[at])

  last = parts.size - 1
  prove appears_at(parts[at], parts[at], 0)
  if at < last {
    kept_by_join(parts[..last], separator, at)
    kept_between([], parts[..last].join(separator), separator + parts[last], parts[at])
  } else {
    kept_between(parts[..last].join(separator) + separator, parts[at], [], parts[at])
  }
}
