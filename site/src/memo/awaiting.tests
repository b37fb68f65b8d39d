table Word  | text: Str {
  plain     | "GL"
  plural    | "G.L.s"
  year      | "FY27"
  next_year | "FY28"
  degrees   | "MScs"
  pair      | "CI/CD’s"
  half      | "CD"
  numbered  | "SOC\u{2011}2/3"
  taken     | "HR/IT"
  link      | "example.com/CI/CD"
}

type Spelling = u8 where it < 11

const spellings: [Str] = [
  "GL", "FY", "FY27", "FY28", "MSc", "CI/CD", "CI", "SOC-2", "HR", "IT", "HR/IT",
]

type Place = company | finance | sales
data Row { spelling: Spelling, place: Place }
type Rows = List<Row> where it.size <= 6
type Words = List<Word> where it.size <= 6

fn meaning_of(row: Row) -> Meaning {
  letters = spellings[row.spelling]
  scope = Scope.from_id(row.place.name)
  Meaning { id: "", letters, expansion: "Words", note: "", scope, used_by: "" }
}

fn gaps_in(explained: Reading) -> List<Text> {
  explained.findings.filter((_, finding) => finding.outcome() is :unexplained).keys()
}

test "an acronym is awaited just if approving one of the suggestions would explain it" (
  words: Words,
  waiting: Rows,
  writer: Place?,
) {
  approved = [Row { spelling: 10, place: :sales }]
  memo = words.map(word => word.text).join(" ")
  origin: Origin = if writer is some(place) { :from(Scope.from_id(place.name)) } else { :unsure }
  var awaited = Awaited()
  for meaning in waiting.map(meaning_of) {
    awaited.get_or_insert(meaning.scope, Set()).add(key_of(meaning.letters))
  }

  index = reading.index_of(approved.map(meaning_of))
  explained = reading.explain(memo, index, origin, none)
  found = prospects_for(origin, awaited, index).awaited_in(memo, explained)

  var expected = Set<Text>()
  for row in waiting {
    after =
      reading.explain(memo, reading.index_of((approved[..] + [row]).map(meaning_of)), origin, none)

    // Another department's CI/CD also takes CI off the list, but it explains nothing.
    if after.as_text() == explained.as_text() { continue }
    for key in gaps_in(explained) {
      if not gaps_in(after).has(key) { expected.add(key) }
    }
  }

  expect found == expected
}
