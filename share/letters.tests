import sim

test "acronyms come in many shapes" {
  expect is_acronym(
    each("PO", "P&L", "SaaS", "Q3", "5G", "CI/CD", "U.S.", "TÜV", "COVID-19", "ООО")
  )
}

test "ordinary words, numbers and phrases aren't acronyms" {
  expect not is_acronym(
    each("", "I", "It", "po", "2027", "P O", "PO&", "&PO", "P&&L", "PO!", "PO..")
  )
}

expect is_acronym("A".repeat(16)) and not is_acronym("A".repeat(17))

test "case, dots and a plural make no difference to the key" {
  expect key_of(each("POC", "PoC", "P.O.C.", "POCs", "PoCs", "POCs.")) == "POC"
}

test "several purchase orders aren't a point of sale" {
  expect key_of("POs") == "PO" and key_of("POS") == "POS" and key_of("DevOps") == "DEVOPS"
}

// The proofs take `key_of` on trust. If two acronyms had one key, each would get the other's
// meanings.
test "nothing else makes two acronyms the same" {
  all = [
    "PL", "LP", "P&L", "P/L", "P-L", "PLL", "PLS", "PL1", "PL2", "PL27", "1PL", "TUV", "TÜV",
    "ABCDEFGHIJKLMNOP", "ABCDEFGHIJKLMNOQ",
  ]

  for a in all {
    for b in all { expect (key_of(a) == key_of(b)) == (a == b) }
  }
}

// Every character beyond ASCII that Unicode gives this property.
pub fn all_with(property: Str) -> List<Text> {
  ranges = unicode.property_ranges(property) else panic("Unicode has no {property}")
  var found = List<Text>()
  for range in ranges.chunks(2) {
    for code in max(range[0], 0x80)..=range[1] {
      found.push("{Char.of(code) else panic("{code} is no character")}")
    }
  }

  found
}

// Each emoji by itself and in both styles, the keycaps, and one of each other kind of sequence.
pub fn all_emoji() -> List<Text> {
  var all: List<Text> = [
    "🇹🇭",
    "👍🏽",
    "🏃\u{200d}♀\u{fe0f}",
    "🏴\u{e0067}\u{e0062}\u{e0077}\u{e006c}\u{e0073}\u{e007f}",
  ]

  for emoji in all_with("Emoji") { all.append([emoji, "{emoji}\u{fe0f}", "{emoji}\u{fe0e}"]) }
  for c in "0123456789#*".chars { all.append(["{c}\u{fe0f}\u{20e3}", "{c}\u{20e3}"]) }
  all
}

test "no acronym holds an emoji, or its invisible mark" {
  for emoji in all_emoji() + ["\u{fe0f}", "\u{fe0e}"] {
    for word in ["{emoji}PO", "P{emoji}O", "PO{emoji}"] { expect not is_acronym(word) }
  }
}

test "an acronym's marks are on its letters" {
  for mark in all_with("Mark") {
    expect not is_acronym("{mark}PO") and not is_acronym("PO-{mark}IT")
  }

  for letter in all_with("Uppercase_Letter") { expect is_acronym(unicode.nfd("{letter}{letter}")) }
}

// Writes some of the text's digits as subscripts.
pub fn with_some_lowered(text: Str) -> Text {
  lowered = ["₀", "₁", "₂", "₃", "₄", "₅", "₆", "₇", "₈", "₉"]
  var written = ""
  for c in text.chars {
    if c.to_digit(10) is some(digit) and Sim.below(2) == 0 {
      written.add(lowered[digit])
    } else {
      written.push_char(c)
    }
  }

  written
}

test "a subscript is its digit in saved letters" (picks: [(u8, u8); 4]) {
  word = picks.map(((at, n)) => ["C", "O", "s", ".", "-", "{n % 10}", "{n % 10}"][at % 7]).join("")
  written = with_some_lowered(word)
  expect is_acronym(written) == is_acronym(word) and key_of(written) == key_of(word)
}
