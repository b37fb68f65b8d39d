import ./sample_text { all_emoji, all_with, with_some_lowered }

test "acronyms come in many shapes" {
  expect is_acronym(
    each("PO", "P&L", "SaaS", "Q3", "5G", "CI/CD", "U.S.", "TÜV", "COVID-19", "ООО")
  )
}

test "ordinary words, numbers and phrases aren't acronyms" {
  expect not is_acronym(
    each("", "I", "It", "po", "2027", "P O", "PO&", "&PO", "P&&L", "PO!", "PO..")
  )
}

expect is_acronym("A".repeat(16)) and not is_acronym("A".repeat(17))

test "case, dots and a plural make no difference to the key" {
  expect key_of(each("POC", "PoC", "P.O.C.", "POCs", "PoCs", "POCs.")) == "POC"
}

test "several purchase orders aren't a point of sale" {
  expect key_of("POs") == "PO" and key_of("POS") == "POS" and key_of("DevOps") == "DEVOPS"
}

// The proofs take `key_of` on trust. If two acronyms had one key, each would get the other's
// meanings.
test "nothing else makes two acronyms the same" {
  all = [
    "PL", "LP", "P&L", "P/L", "P-L", "PLL", "PLS", "PL1", "PL2", "PL27", "1PL", "TUV", "TÜV",
    "ABCDEFGHIJKLMNOP", "ABCDEFGHIJKLMNOQ",
  ]

  for a in all {
    for b in all { expect (key_of(a) == key_of(b)) == (a == b) }
  }
}

test "no acronym holds an emoji, or its invisible mark" {
  for emoji in all_emoji() + ["\u{fe0f}", "\u{fe0e}"] {
    for word in ["{emoji}PO", "P{emoji}O", "PO{emoji}"] { expect not is_acronym(word) }
  }
}

test "an acronym's marks are on its letters" {
  for mark in all_with("Mark") {
    expect not is_acronym("{mark}PO") and not is_acronym("PO-{mark}IT")
  }

  for letter in all_with("Uppercase_Letter") { expect is_acronym(unicode.nfd("{letter}{letter}")) }
}

test "a subscript is its digit in saved letters" (picks: [(u8, u8); 4]) {
  word = picks.map(((at, n)) => ["C", "O", "s", ".", "-", "{n % 10}", "{n % 10}"][at % 7]).join("")
  written = with_some_lowered(word)
  expect is_acronym(written) == is_acronym(word) and key_of(written) == key_of(word)
}
