// Splits CSV, or the text of pasted cells, into rows. Stet's own reader can't do this, since it
// either refuses a quote that follows a space or takes it to begin a quoted cell.
import unicode

pub type BadQuote = never_closed(row: Int) | text_after(row: Int)

// `number` is what a spreadsheet shows beside the row. The cells are trimmed, and the last one
// isn't blank.
pub data Cells { number: Int, texts: List<Text> }

pub type Reader {
  rest: Str,
  rows_read: Int = 0,
  separator: u8? = none,  // The first tab, comma or semicolon in the first row that isn't blank.
  has_begun: Bool = false,
  ends_rows_in_crlf: Bool = false,
}

pub fn Reader.new(text: Str) -> Reader { Reader { rest: text.strip_prefix("\u{feff}") else text } }

// Returns the next row that isn't blank.
pub fn Reader.next(edit self) -> Cells? {
  while not @rest.is_empty() {
    if not @has_begun { @separator = none }
    @rows_read += 1
    var texts = [@cell()].list()
    while @passes_separator() { texts.push(@cell()) }
    @pass_line_end()

    last = texts.find_last_where(text => not text.is_empty()) else continue
    texts.truncate(last + 1)
    @has_begun = true
    return Cells { number: @rows_read, texts }
  }

  none
}

fn Reader.cell(edit self) -> Text {
  if not @passes("\"") { return unicode.trim(@plain_text()) }

  var text = ""
  loop {
    (part, some(after)) = @rest.cut('"') else fail BadQuote.never_closed(@rows_read)
    text.add(part)
    @rest = after
    if not @passes("\"") { break }
    text.push('"')
  }

  if not unicode.trim(@plain_text()).is_empty() { fail BadQuote.text_after(@rows_read) }

  // Where CR LF is how the sheet ends a line, it's one character in a cell, as it is in a form.
  if @ends_rows_in_crlf { text = text.replace("\r\n", "\n") }
  unicode.trim(text)
}

// Takes all that comes before the next separator or line end.
fn Reader.plain_text(edit self) -> Text {
  end = @rest.bytes.find_where(c => c is '\r' | '\n' or @is_separator(c)) else @rest.size
  text = Text(@rest[..end])
  @rest = @rest[end..]
  text
}

fn Reader.is_separator(self, c: u8) -> Bool {
  if @separator is some(separator) { c == separator } else { c is '\t' | ',' | ';' }
}

fn Reader.passes_separator(edit self) -> Bool {
  if @rest.is_empty() or not @is_separator(@rest[0]) { return false }
  @separator = @rest[0]
  @rest = @rest[1..]
  true
}

fn Reader.pass_line_end(edit self) {
  has_cr = @passes("\r")
  has_lf = @passes("\n")
  @ends_rows_in_crlf = has_cr and has_lf
}

fn Reader.passes(edit self, prefix: Str) -> Bool {
  @rest = @rest.strip_prefix(prefix) else return false
  true
}
