import sim
import /share/sample_text { with_some_lowered }

fn known() -> Set<Text> {
  keys: List<Text> = ["PO", "IT", "CI", "CI/CD", "FP", "Q3", "FY", "DEVOPS", "NOTE", "SOC-2"]
  Set.of(keys)
}

// Returns the text of each mention, with spaces between them.
fn found(memo: Str) -> Text {
  mentions_in(memo, known()).map(mention => Text(memo[mention.start..mention.end])).join(" ")
}

fn letters_found(memo: Str) -> List<Text> {
  mentions_in(memo, known()).map(mention => mention.letters)
}

expect found("") == ""
expect found("The PO (see KPI), then\n“SLA”—and PO.") == "PO KPI SLA PO"
expect found("これはKPIです。TÜV\u{a0}PO") == "KPI TÜV PO"

test "an ordinary word isn't an acronym, even if it has an acronym's letters" {
  expect found("It is up to IT to import it, said Po McKay on her iPhone.") == "IT"
}

test "a compound is one acronym if the dictionary says so, and is otherwise split" {
  expect found("CI/CD, HR/IT, a non-PO invoice and CI-based tests") == "CI/CD HR IT PO CI"
}

test "letters that belong together are never split" {
  expect found("FP&A ran an A/B test in the U.S. today") == "FP&A A/B U.S."
}

test "a row of lone letters is read whole, even if the dictionary has its start" {
  keys: List<Text> = ["A/B", "US"]
  expect mentions_in("A/B/C U.S.A.", Set.of(keys)).map(it => it.letters) == ["A/B/C", "U.S.A"]
}

test "an & binds more tightly than a slash or a dot, in the dictionary or not" {
  expect found("R&D/P&L, 1.M&A and T&E.2") == "R&D P&L M&A T&E"
}

test "an ending stays with its acronym, but isn't looked up" {
  memo = "KPIs, the CEO’s FY27 plan, PO10442 and EC2"
  expect found(memo) == "KPIs CEO’s FY27 PO10442 EC2"
  expect letters_found(memo) == ["KPI", "CEO", "FY", "PO", "EC2"]
}

test "a doubtful word counts only if it's in the dictionary" {
  expect found("Q3 Q4 DevOps FinOps NOTE URGENT CONFIDENTIAL") == "Q3 DevOps NOTE"
}

test "an unknown word has up to eight characters, and no more small letters than capitals" {
  expect found("EBITDARM EBITDARMS E.B.I.T.D.A.R.M. SaaS XyzZy") == "EBITDARM E.B.I.T.D.A.R.M. SaaS"
}

test "a word that ends in N'T is ordinary text, whatever the dictionary has" (picks: [u8; 5]) {
  stem = ["DON", "CAN", "WON", "ISN", "SHOULDN", "DoN", "ÉN", "B2N"][picks[0] % 8]
  ending = ["'", "’"][picks[1] % 2] + ["T", "T", "t", "Ts", "TS"][picks[2] % 5]
  gaps = [" ", "/", "-", ".", "&", ",", "'", "’", "—", "⚠\u{fe0f}"]
  memo = "PO{gaps[picks[3] % 10]}{stem}{ending}{gaps[picks[4] % 10]}IT"
  saved: List<Text> = ["PO", "IT", stem, "PO-{stem}", "PO/{stem}", "T-IT", "TS"]
  expect keys_found(memo, saved) == ["PO", "IT"] and keys_found(memo, []) == ["PO", "IT"]

  // No other apostrophe hides an acronym.
  for after in ["'s", "’S", "'", "'Tis", " 'T"] {
    expect keys_found("'{stem}{after}", saved) == [key_of(stem)]
  }

  expect keys_found("PO'T", saved) == ["PO"]
}

test "a time of day isn't an acronym" {
  expect found("by 5 PM, 9:30 A.M. or 11AM") == ""
  expect found("the PM, 2 PMs, the Q1 PM and the 2027 PM") == "PM PMs PM PM"
}

test "a number next to an acronym doesn't cut it short" {
  expect found("3 PMO, 3 PM2, 3 PM&R and 3 P.M.O. staff") == "PMO PM2 PM&R P.M.O."
  expect found("5 P.M.EST, the SOC-2 PM") == "EST SOC-2"
}

test "only the number and the line decide what's a time" {
  expect found("Phase 2 PM, 5\u{200b}PM") == ""
  expect found("by 5\nPM or 13PM") == "PM 13PM"
}

test "links and addresses are left alone" {
  expect found("https://wiki.example/PO/IT or IT@example.com, says @HR") == "HR"
  expect found("MAILTO:HR.www.PO@example.com FP&A.example.com/HR") == ""
}

test "a time inside a link doesn't end it, and text with no spaces doesn't begin one early" {
  expect found("example.com/5PM/HR") == ""
  expect found("HR请看www.example.com/PO") == "HR"
}

test "a link is left alone, however its hyphens and accents were typed" {
  expect found(each("HR\u{2011}portal.example.com/forms", "example.que\u{301}bec/HR")) == ""
  expect found(unicode.nfd("SOCÉÉÉÉ\u{2010}ÉÉÉÉÉSOCSOC.ss/")) == ""
}

test "an @ after a letter makes an address, even with no dotted name" {
  expect found("PM@5, cc:@HR") == "HR"
}

test "other punctuation doesn't part an address from its neighbors, except at a link's start" {
  expect found("HR:hr@example.com,PO (https://example.com)PO") == ""
  expect found("HR:https://example.com/@PO") == "HR"
}

test "any acronym that can be saved can be found, unless it's written like a link" (
  picks: List<u8>,
) {
  parts = ["A", "B", "Ü", "s", "x", "7", "&", "/", "-", "."]
  word = picks[..min(picks.size, 6)].map(pick => Text(parts[pick % 10])).join("")
  if not is_acronym(word) { return }

  mentions = mentions_in("see {word} now", Set.of([key_of(word)]))
  is_link = [".ss/", ".sx/", ".xs/", ".xx/"].any(ending => word.contains(ending))
  expected: List<Text> = if is_link { [] } else { [key_of(word)] }
  expect mentions.map(mention => key_of(mention.letters)) == expected
}

// Between them, these begin and end with each joiner, beside a lone character or a longer part.
const shapes: [Str] = [
  "HR", "Q3", "R&D", "FP&A", "P&ID", "W-2", "8-K", "SOC-1", "X-RAY", "SF-86-C", "U.S", "Ph.D",
  "M.Sc", "CI/CD", "S/4HANA",
]

type Shape = Int where 0 <= it < shapes.size

test "a saved acronym is found whatever stands beside it" (picks: [(Shape, u8); 4]) {
  gaps = ["/", "/", "-", ",", "/5 ", " 5/", "/a/b ", " a/b/", "/Z-9/"]
  var memo = ""
  for (shape, gap) in picks { memo.add("{shapes[shape]}{gaps[gap % 9]}") }

  mentions = mentions_in(memo, Set.of(shapes.map(shape => key_of(shape))))
  expect mentions.map(mention => mention.letters) == picks.map(((shape, _)) => Text(shapes[shape]))
}

test "a saved acronym of any shape is found in the plural" {
  for letters in shapes + ["MWh", "CapEx", "SaaS", "ABCDEFGH-IJKLMNO"] {
    key = key_of(letters)
    mentions = mentions_in("two {letters}s", Set.of([copy key]))
    expect mentions.map(it => (key_of(it.letters), it.end)) == [(key, letters.size + 5)]
  }
}

test "what's found doesn't depend on how a hyphen or an accent was typed" (picks: [u8; 8]) {
  scraps = ["SOC", "-2", "-", "TÜV", "É", "U", "s", "27", ".", "/", "&", " ", "ÉÉÉÉ-ÉÉÉÉÉ"]
  memo = picks.map(pick => Text(scraps[pick % 13])).join("")
  saved: List<Text> = ["SOC", "SOC-2", "TÜV", "É-U", "UÉs", "ÉÉÉÉ-ÉÉÉÉÉ"]
  expected = keys_found(memo, saved)
  expect keys_found(memo, saved.map(letters => unicode.nfd(letters))) == expected
  for hyphen in ["-", "\u{2010}", "\u{2011}"] {
    expect keys_found(unicode.nfd(memo).replace("-", hyphen), saved) == expected
  }
}

fn keys_found(memo: Str, saved: [Text]) -> List<Text> {
  mentions_in(memo, Set.of(saved.map(it => key_of(it)))).map(it => key_of(it.letters))
}

// No number here has two digits, since only an ordinary one of those is taken off.
test "a subscript is its digit in a memo" (picks: [(u8, u8); 5]) {
  scraps = [
    "CO2", "CO2s", "CO", "H2O", "Q3", "SOC-2", "W-4", "A/7", "x9", "at 5 PM", "PM6", "SO8@HR",
    "CO1.com/HR", "www.0x.HR",
  ]
  gaps = [" ", " ", "/", "-", ".", "&", "’s "]
  memo = picks.map(((scrap, gap)) => "{scraps[scrap % scraps.size]}{gaps[gap % 7]}").join("")
  saved: List<Text> = ["CO", "CO2", "Q3", "SOC", "SOC-2", "PM", "HR"]
  expect keys_found(with_some_lowered(memo), saved.map(it => with_some_lowered(it)))
    == keys_found(memo, saved)
}

test "a subscript number is never taken off, and a superscript is never read" (number: u16) {
  (low, high) = (in_digits(number, "₀₁₂₃₄₅₆₇₈₉"), in_digits(number, "⁰¹²³⁴⁵⁶⁷⁸⁹"))
  for letters in ["PO", "FY", "XY"] {
    expect keys_found("{letters}{low} {letters}{low}s {letters}{high}", ["PO", "FY"])
      == ["{letters}{number}", "{letters}{number}", Text(letters)]
  }
}

fn in_digits(number: Int, digits: Str) -> Text {
  forms = unicode.graphemes(digits).list()
  "{number}".bytes.map(digit => forms[digit - '0']).join("")
}

test "a link is left alone even if the dictionary has its letters" {
  word = each("A.ss/A", "Node.js/API")
  expect is_acronym(word) and mentions_in("see {word} now", Set.of([key_of(word)])).is_empty()
}

test "the longest acronym, with the most parts, is found whole" (picks: [u8; 7]) {
  joiners = ["-", "-", "/", ".", "&"]
  word = "AB" + picks.map(pick => "{joiners[pick % 5]}{["C", "7", "x"][pick % 3]}").join("")
  expect word.size == max_letters and is_acronym(word)

  mentions = mentions_in("see {word} now", Set.of([key_of(word)]))
  expect mentions.map(mention => mention.letters) == [word]
}

test "mentions are in order and never overlap" (picks: List<u8>, noise: Text) {
  parts = ["PO", "CI", "CD", "U", "s", "27", "’s", "&", "/", ".", " ", noise[..]]
  memo = picks.map(pick => Text(parts[pick % 12])).join("")
  var done = 0
  for mention in mentions_in(memo, known()) {
    expect done <= mention.start < mention.end <= memo.size
    done = mention.end
  }
}
