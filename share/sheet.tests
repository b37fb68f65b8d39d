test "columns come in any order and case, and the others are named" {
  sheet =
    read(" NOTE ,Owner,meaning,,Department,Letters\nSee it,Fay,General ledger,x,Finance,GL\n,,Tax")
  expect sheet.ignored == ["Owner", "column 4"]
  expect sheet.rows == [
    Row {
      number: 2,
      letters: "GL",
      meaning: "General ledger",
      department: "Finance",
      note: "See it",
    },
    Row { number: 3, letters: "", meaning: "Tax" },
  ]
}

test "a file with a byte-order mark, CR LF and quotes" {
  lines: List<Text> = [
    "\u{feff}LETTERS;meaning;Note",
    `T&E;"Travel; and ""entertainment""";"Line one`,
    `line two"`,
    `QB; Quarterly "star" bonus`,
    "TM;Team;meeting;weekly",
    "",
  ]
  expect read(lines.join("\r\n")).rows == [
    Row {
      number: 2,
      letters: "T&E",
      meaning: `Travel; and "entertainment"`,
      note: "Line one\nline two",
    },
    Row { number: 3, letters: "QB", meaning: `Quarterly "star" bonus` },
    Row { number: 4, letters: "TM", meaning: "Team", note: "meeting", has_extra_text: true },
  ]
}

// Excel pads every row of a file to the width of its widest.
test "blank cells at the end are neither a column nor extra text" {
  sheet = read("Letters,Meaning,,\nPO,Order,, \nTM,Team,meeting,")
  expect sheet.rows.map(row => row.has_extra_text) == [false, true] and sheet.ignored.is_empty()
}

test "a sheet that can't be read is refused whole" {
  expect read(each("", " \n,,\n")) fails Unreadable.empty
  expect read("Letters,Note\nPO,x") fails Unreadable.missing(:meaning)
  expect read("PO,Purchase order") fails Unreadable.missing(:letters)
  expect read("Letters,Meaning,letters") fails Unreadable.repeated(:letters)
  expect read("Letters,Meaning,Note,NOTE") fails Unreadable.repeated(:note)
  expect read("Letters,Meaning\nPO,\"Order") fails Unreadable.bad_quote(:never_closed(2))
  expect read("Letters,Meaning,Owner,Owner") == Sheet { rows: [], ignored: ["Owner", "Owner"] }
}

test "5,000 rows of meanings are read, whatever blank rows lie between, and no more" {
  text = "Letters,Meaning\n" + "PO,Order\n,\n".repeat(5_000)
  expect read(text).rows.size == 5_000
  expect read(text + "GL") fails Unreadable.too_many_rows
}

test "2 MB is read, and no more" {
  start = "Letters,Meaning\nPO,"
  text = start + "x".repeat(2_000_000 - start.size)
  expect read(text).rows.size == 1
  expect read(text + "x") fails Unreadable.too_large
}

test "another program's apostrophes are kept" {
  meaning = each("'90s music", "'tis", "'A1' grade", "Rock 'n' roll", "'")
  expect read("Letters,Meaning\nXY,{meaning}").rows[0].meaning == meaning
}

const pieces: List<Text> = "a é 株 0 7 E5 TRUE = + - @ ＝ ' ' \" , ; % . sep=".words()
    .list()
    .map(it => Text(it))
  + [" ", "\t", "\n", "\r", "\u{feff}"]

// Whatever is saved has been trimmed.
fn text_of(drawn: [u8]) -> Text {
  unicode.trim(drawn.map(n => pieces[n % pieces.size]).join(""))
}

test "what's written is read back, and no cell begins a formula" (
  drawn: List<(List<u8>, List<u8>, List<u8>)>,
) {
  meanings = drawn.map(((expansion, used_by, note)) => Meaning {
    id: "",
    letters: ["PO", "1E5", "TRUE", "R&D"][note.size % 4],
    expansion: text_of(expansion),
    note: text_of(note),
    scope: :company,
    used_by: text_of(used_by),
  })

  text = write(meanings)
  expect read(text).rows
      .map(it => [it.letters, it.meaning, it.department, it.note].map(cell => Text(cell)))
    == meanings.map(it => [it.letters, it.expansion, it.used_by, it.note].list())
  for cell in csv.rows(text, ',').flat_map(row => row) {
    expect not ["=", "@", "＝", "\t", "\r"].any(sign => cell.starts_with(sign))

    // A sign with only a number's punctuation after it, such as a lone dash, has nothing to run.
    if cell.starts_with("+") or cell.starts_with("-") {
      expect cell[1..].bytes.all(c => c is ',' | '.' | '%' | ' ')
    }
  }
}
