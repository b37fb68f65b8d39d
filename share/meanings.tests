// The proofs about ties take `meaning_key` on trust. If it gave two meanings one key, a tie would
// be settled in silence.
import sim

// Words that are easily mistaken for one another.
const words: [Str] = [
  "order", "orders", "c", "c++", "resume", "résumé", "1", "2", "of", "&", "人事", "order's",
]

type Picks = List<u8> where it.size <= 14

fn words_for(picks: [u8]) -> List<Text> { picks.map(pick => Text(words[pick % words.size])) }

fn written_somehow(phrase: [Text]) -> Text {
  var text = " ".repeat(Sim.below(2))
  for word in phrase {
    typed = if Sim.below(2) == 0 { unicode.nfd(word).replace("'", "’") } else { word }
    text.add(if Sim.below(2) == 0 { unicode.upper(typed) } else { typed })
    text.add([" ", "  ", "-", " - ", "\t", "\u{a0}", "\u{2010}", "\u{2011}"][Sim.below(8)])
  }

  text
}

test "meanings are the same just when their words are, in order" (start: Picks, a: [u8; 2], b: u8) {
  phrase = words_for(start + a)
  for ending in [[a[0], a[1]], [a[1], a[0]], [a[0], b], [b, a[1]]] {
    other = words_for(start + ending)
    expect (meaning_key(written_somehow(phrase)) == meaning_key(written_somehow(other)))
      == (phrase == other)
  }

  expect meaning_key(written_somehow(phrase)) != meaning_key(written_somehow(phrase[1..]))
}

// Punctuation, symbols, spaces, a lone accent, and characters that can't be seen.
const fillers: [Str] = [
  "-",
  "…",
  "?",
  "_",
  "+",
  "€",
  "🙂",
  " ",
  "\u{a0}",
  "\u{301}",
  "\u{200b}",
  "\u{feff}",
  "\u{ad}",
]

test "a meaning says something just if it has a letter or a digit, anywhere" (a: Picks, b: Picks) {
  (before, after) =
    (a.map(n => fillers[n % fillers.size]).join(""), b.map(n => fillers[n % fillers.size]).join(""))
  expect not says_something(before + after)
  for one in ["a", "Z", "7", "é", "ж", "株", "ב", "ก", "٣", "७", "𐐀"] {
    expect says_something("{before}{one}{after}")
  }
}
