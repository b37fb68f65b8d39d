// A glossary as a spreadsheet has it.
import csv
import unicode
import ./cells { BadQuote, Cells }
import ./meanings { Meaning }

pub const max_rows = 5_000
pub const max_bytes = 2_000_000

pub table Column | title: Str   | is_required: Bool {
  letters        | "Letters"    | true
  meaning        | "Meaning"    | true
  department     | "Department" | false
  note           | "Note"       | false
}

pub type Cell = Text where unicode.trim(it) == it

// `has_extra_text` says that it goes on beyond the last column that has a name.
pub data Row {
  number: Int,
  letters: Cell,
  meaning: Cell,
  department: Cell = "",
  note: Cell = "",
  has_extra_text: Bool = false,
}

// `ignored` names the other columns.
pub data Sheet { rows: List<Row>, ignored: List<Text> }

pub type Unreadable =
  | too_large
  | too_many_rows
  | empty
  | missing(Column)
  | repeated(Column)
  | bad_quote(BadQuote)

pub fn Unreadable.message(self) -> Text {
  match self {
    :too_large => "A sheet can have at most {max_bytes / 1_000_000} MB. Import it in parts."
    :too_many_rows =>
      "A sheet can have at most {max_rows.with_commas()} rows of meanings. Import it in parts."
    :empty => "The sheet is empty. Paste its cells, or choose a file."
    :missing(column) =>
      "The first row has to name the columns, and it has no {column.title} column."
    :repeated(column) => "The first row has more than one {column.title} column."
    :bad_quote(:never_closed(row)) => "A cell in row {row} begins with a quote that's never closed."
    :bad_quote(:text_after(row)) =>
      "A cell in row {row} begins with a quote, and has more text after its closing quote."
  }
}

// ## Reading

pub fn read(text: Str) -> Sheet {
  if text.size > max_bytes { fail Unreadable.too_large }

  var reader = cells.Reader(text), rows = List<Row>()
  header = Header(next_in(edit reader) else fail Unreadable.empty)
  while next_in(edit reader) is some(found) {
    if rows.size == max_rows { fail Unreadable.too_many_rows }
    rows.push(header.row_of(found))
  }

  Sheet { rows, ignored: header.ignored }
}

fn next_in(edit reader: cells.Reader) -> Cells? {
  reader.next() catch quote { fail Unreadable.bad_quote(quote) }
}

data Header { places: Map<Column, Int> = Map(), ignored: List<Text> = [], width: Int }

fn Header.new(first_row: Cells) -> Header {
  var header = Header { width: first_row.texts.size }
  for place, name in first_row.texts {
    if Column.from_name(unicode.name_key(name)) is some(column) {
      if header.places.has(column) { fail Unreadable.repeated(column) }
      header.places[column] = place
    } else {
      header.ignored.push(if name.is_empty() { "column {place + 1}" } else { name })
    }
  }

  for column in Column.all {
    if column.is_required and not header.places.has(column) { fail Unreadable.missing(column) }
  }

  header
}

fn Header.row_of(self, found: Cells) -> Row {
  Row {
    number: found.number,
    letters: @cell(found, :letters),
    meaning: @cell(found, :meaning),
    department: @cell(found, :department),
    note: @cell(found, :note),
    has_extra_text: found.texts.size > @width,
  }
}

fn Header.cell(self, found: Cells, column: Column) -> Text {
  place = @places.get(column) else return ""
  without_marks(found.texts.get(place) else "")
}

// Takes off each ' that `write` puts in to stop a formula. A cell that it wouldn't have written,
// such as '90s music, keeps its own.
fn without_marks(cell: Str) -> Text {
  unmarked = csv.unescape_formula(cell)
  if unmarked == cell { return cell }

  var writer = new_writer()
  writer.write_row([unmarked])
  rewritten = csv.rows(writer.take_text(), ',') catch _ { panic("a writer's text is valid CSV") }
  if rewritten[0][0] == cell { unicode.trim(unmarked) } else { cell }
}

// ## Writing

// The rows end in LF, so that a CR LF in a cell is read back as it was.
fn new_writer() -> csv.Writer {
  csv.Writer.for_people(',', List.filled(Column.all.size, :words), line_ending: :lf)
}

// Excel needs the byte-order mark to tell that it's UTF-8.
pub fn write(meanings: [Meaning]) -> Text {
  var writer = new_writer()
  writer.write_row(Column.all.map(column => Text(column.title)))
  for meaning in meanings {
    writer.write_row([meaning.letters, meaning.expansion, meaning.used_by, meaning.note])
  }

  "\u{feff}{writer.take_text()}"
}
