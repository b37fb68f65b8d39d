import csv

// Each row's number, and then its cells.
fn rows_in(text: Str) -> List<Text> {
  var reader = Reader(text), rows = List<Text>()
  while reader.next() is some(row) { rows.push("{row.number}:{row.texts.join("|")}") }
  rows
}

test "whichever separator comes first in the first row parts every row" {
  expect rows_in("a\tb,c;d\n1,2\t3;4") == ["1:a|b,c;d", "2:1,2|3;4"]
  expect rows_in("a,b\tc;d\n1;2,3\t4") == ["1:a|b\tc;d", "2:1;2|3\t4"]
  expect rows_in("a;b,c\n1,5;2,5") == ["1:a|b,c", "2:1,5|2,5"]
  expect rows_in("\"a,b\";c\n1,2;3") == ["1:a,b|c", "2:1,2|3"]
  expect rows_in("\ta,b\n1\t2") == ["1:|a,b", "2:1|2"]
}

test "a quote is plain text unless it begins a cell" {
  expect rows_in(`a "b" c,12" pipe, "star" bonus`) == [`1:a "b" c|12" pipe|"star" bonus`]
  expect rows_in(`x, "a,b"`) == [`1:x|"a|b"`]
  expect rows_in(`"a ""b"", c" ,"",""""`) == [`1:a "b", c||"`]
}

test "rows are numbered as in a spreadsheet, with blank ones skipped" {
  end = each("\n", "\r\n", "\r")
  text = ["", ",,", "a;b", "\"1\n2\";3", " ;\u{a0};\"\"", "", "\u{a0}4 ;;", ""].join(end)
  expect rows_in(text) == ["3:a|b", "4:1\n2|3", "7:4"]
  expect rows_in("").is_empty()
}

test "a byte-order mark doesn't hide a quote" { expect rows_in("\u{feff}\"a,b\",c") == ["1:a,b|c"] }

test "CR LF in a cell is one line break only where the rows end that way" {
  expect rows_in("a,b\r\n\"1\r\n2\",3") == ["1:a|b", "2:1\n2|3"]
  expect rows_in("a,b\n\"1\r\n2\",3") == ["1:a|b", "2:1\r\n2|3"]
}

test "a bad quote is refused with its row" {
  expect rows_in("a,b\n\"1\n2\",3\n4,\"5\n6,7") fails BadQuote.never_closed(3)
  expect rows_in("a,b\n1,\"2\"\"") fails BadQuote.never_closed(2)
  expect rows_in("a,b\n\n1,\"Star\" bonus") fails BadQuote.text_after(3)
}

const pieces: List<Text> = ["a", "é", " ", "\"", ",", ";", "\t", "\n"]

test "it reads what Stet's CSV writer writes" (drawn: List<List<List<u8>>>) {
  var writer = csv.Writer.for_programs(each(',', ';', '\t')), expected: List<Text> = ["1:a|b"]
  writer.write_row(["a", "b"])
  for i, row in drawn {
    texts = row.map(cell => cell.map(n => pieces[n % pieces.size]).join("")) + ["end"]
    writer.write_row(texts)
    expected.push("{i + 2}:{texts.map(text => Text(text.trim())).join("|")}")
  }

  expect rows_in(writer.take_text()) == expected
}
