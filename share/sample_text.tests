// Unusual characters, for the tests of both the page and the server.
import sim
import unicode

// Every character beyond ASCII that Unicode gives this property.
pub fn all_with(property: Str) -> List<Text> {
  ranges = unicode.property_ranges(property) else panic("Unicode has no {property}")
  var found = List<Text>()
  for range in ranges.chunks(2) {
    for code in max(range[0], 0x80)..=range[1] {
      found.push("{Char.of(code) else panic("{code} is no character")}")
    }
  }

  found
}

// Each emoji by itself and in both styles, the keycaps, and one of each other kind of sequence.
pub fn all_emoji() -> List<Text> {
  var all: List<Text> = [
    "🇹🇭",
    "👍🏽",
    "🏃\u{200d}♀\u{fe0f}",
    "🏴\u{e0067}\u{e0062}\u{e0077}\u{e006c}\u{e0073}\u{e007f}",
  ]

  for emoji in all_with("Emoji") { all.append([emoji, "{emoji}\u{fe0f}", "{emoji}\u{fe0e}"]) }
  for c in "0123456789#*".chars { all.append(["{c}\u{fe0f}\u{20e3}", "{c}\u{20e3}"]) }
  all
}

// Writes some of the text's digits as subscripts.
pub fn with_some_lowered(text: Str) -> Text {
  lowered = ["₀", "₁", "₂", "₃", "₄", "₅", "₆", "₇", "₈", "₉"]
  var written = ""
  for c in text.chars {
    if c.to_digit(10) is some(digit) and Sim.below(2) == 0 {
      written.add(lowered[digit])
    } else {
      written.push_char(c)
    }
  }

  written
}
