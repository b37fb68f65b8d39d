// The import screen, against the real server.
import test_tabs { BrowserTab, css }
import server/scenarios { kill, start, wait }
import ./departments
import ./dictionary
import ./main { play }
import ./support/company { Company, company_with_po, unseat_fay }
import ./support/entries { saved_by, suggested }
import ./support/reader { memo_in, reading }
import ./support/sheets {
  cells_field, importing_for_finance, mixed_sheet, previewing, sheet_of, two_rows,
}

with scenarios, test_tabs

fn choose_file(tab: BrowserTab, bytes: [u8]) {
  tab.add_file("glossary.csv", "text/csv", bytes)
  tab.type(css("input[type=file]"), "glossary.csv")
}

fn rows_in(tab: BrowserTab) -> List<Text> { tab.texts(css("tbody tr")) }
fn counts_in(tab: BrowserTab) -> Text { tab.texts(css(".outcomes button")).join(", ") }

const problems: List<Text> = [
  "8 NDA Non-disclosure agreement Legal Problem There’s no such department.",
  "9 Capex Capital expenditure Finance Problem Letters needs one acronym with its capitals, "
    + "such as PO, P&L, SaaS or Q3.",
  "10 AR ??? Finance Problem A meaning needs at least one letter or digit.",
]

test "the preview shows and counts each outcome, can be narrowed, and saves nothing" {
  play(() => {
    firm = company_with_po()
    tab = previewing(firm.fay, mixed_sheet)
    expect tab.is_visible("Nothing has been saved yet. Ignored columns: Owner.")
    expect rows_in(tab)
      == [
        "2 GL General ledger Finance Will be approved",
        "3 P.O. purchase-order Finance Already there",
        "5 AE Account executive Sales Will wait",
        "6 HR Human resources Company-wide Will wait",
        "7 GLs general ledger Finance Already there",
      ]
        + problems
        + ["11 PO Postal order Finance Will be approved It will tie with another meaning."]
    expect counts_in(tab)
      == "All (9), Problem (3), Already there (2), Turned down before (0), Will be approved (2), "
        + "Will wait (2)"

    tab.click("Problem (3)")
    expect rows_in(tab) == problems
    tab.click("Cancel")
    expect tab.value(cells_field) == mixed_sheet
    expect saved_by(firm.fay) == ["PO Finance approved Fay"]
  })
}

test "a row with no department is for the importer's own, or company-wide if she has none" {
  play(() => {
    firm = Company()
    (importer, outcome) =
      each((firm.ann, "Sales Will wait"), (firm.admin, "Company-wide Will be approved"))
    tab = importer.open_tab("/import")
    tab.paste(cells_field, "Letters,Meaning\nGL,General ledger")
    tab.click("Preview")
    expect rows_in(tab) == ["2 GL General ledger {outcome}"]
  })
}

test "a row with a subscript repeats, or ties with, a meaning that has the digit" {
  play(() => {
    firm = Company()
    _ = suggested(firm.fay, "CO2", "Carbon dioxide", firm.finance)
    tab = previewing(firm.fay, "Letters,Meaning\nCO₂,carbon-dioxide\nCO₂,Second change order")
    expect rows_in(tab) == [
      "2 CO₂ carbon-dioxide Finance Already there",
      "3 CO₂ Second change order Finance Will be approved It will tie with another meaning.",
    ]
  })
}

test "a meaning or a note that's too long is a problem, which gives the limit" {
  play(() => {
    tab = previewing(Company().fay, sheet_of([
      "AA,{"x".repeat(121)}",
      "BB,Fine,,{"x".repeat(401)}",
    ]))
    expect tab.texts(css("tbody .status + small"))
      == ["A meaning can have up to 120 characters.", "A note can have up to 400 characters."]
  })
}

test "a confirmed sheet explains memos, keeps its problems on screen, and isn't added twice" {
  play(() => {
    firm = company_with_po()
    tab = previewing(firm.fay, mixed_sheet)
    tab.click("Will wait (2)")
    tab.click("Import 4 meanings")
    expect tab.is_visible("Imported 4 meanings: 2 approved, and 2 waiting for an editor.")
    expect rows_in(tab) == problems

    reader = reading(firm.ann, "Send HR the PO for the GL.", "Finance")
    expect memo_in(reader)
      == "Send HR the PO [either Purchase order or Postal order] for the GL [General ledger]."
    expect reader.has_text(css(".margin .unexplained li"), "waiting")
    queue = firm.sam.open_tab("/review")
    expect queue.texts(css(".entry h3")) == ["AE Account executive"]
    expect queue.has_text(css(".entry"), "Suggested by Fay")
    expect firm.ann.send(Server.departments.list()).size == 2

    kill()
    start([])
    again = previewing(firm.fay, mixed_sheet)
    expect counts_in(again)
      == "All (9), Problem (3), Already there (6), Turned down before (0), Will be approved (0), "
        + "Will wait (0)"
    expect again.is_visible("There’s nothing to save. Ignored columns: Owner.")
    expect again.texts(css(".prompt button")) == ["Cancel"]
  })
}

test "a file is read with its byte-order mark, its line ends and its quotes" {
  play(() => {
    firm = Company()
    tab = importing_for_finance(firm.fay)
    text = "\u{feff}LETTERS;meaning;Note\r\n"
      + "T&E;\"Travel; and \"\"entertainment\"\"\";\"Line one\r\nline two\"\r\n"
      + "QB; Quarterly \"star\" bonus\r\nTM;Team;meeting;weekly\r\n"
    choose_file(tab, text.bytes)
    tab.click("Preview")
    expect rows_in(tab) == [
      `2 T&E Travel; and "entertainment" Line one line two Finance Will be approved`,
      `3 QB Quarterly "star" bonus Finance Will be approved`,
      "4 TM Team meeting Finance Problem It has text beyond the last column.",
    ]
    tab.click("Import 2 meanings")
    meanings = firm.ann.send(Server.dictionary.glossary()).meanings
    expect meanings.map(it => it.note) == ["Line one\nline two", ""]
  })
}

test "a sheet that can't be read is refused, saying why" {
  play(() => {
    (text, message) = each(
      ("", "The sheet is empty. Paste its cells, or choose a file."),
      (
        "Letters,Note\nPO,x",
        "The first row has to name the columns, and it has no Meaning column.",
      ),
      ("x".repeat(2_000_001), "A sheet can have at most 2 MB. Import it in parts."),
      ("Letters,Meaning,Letters", "The first row has more than one Letters column."),
      ("Letters,Meaning\nPO,\"Order", "A cell in row 2 begins with a quote that's never closed."),
    )
    tab = previewing(Company().fay, text)
    expect tab.is_visible(message) and rows_in(tab).is_empty()
  })
}

test "a file that isn't UTF-8, or is too large, is refused as it's chosen" {
  play(() => {
    tab = importing_for_finance(Company().fay)
    choose_file(tab, two_rows.bytes)
    expect tab.texts(css(".file-name")) == ["glossary.csv"]
    choose_file(tab, concat(["Letters,Meaning\nCV,R", [u8(0xe9)], "sum"]))
    expect tab.is_visible(
      "glossary.csv can’t be read as UTF-8 text. Save it as CSV UTF-8, and try again."
    )
    expect tab.count(css(".file-name")) == 0
    choose_file(tab, List.filled(2_000_001, u8('x')))
    expect tab.is_visible("A sheet can have at most 2 MB. Import it in parts.")
  })
}

const changed =
  "Something has changed since your preview, so nothing was saved. This is the new preview."

test "if an outcome has changed, she's told and shown the new preview" {
  play(() => {
    firm = Company()
    tab = previewing(firm.fay, two_rows)
    is_unseated = each(true, false)
    if is_unseated {
      unseat_fay(firm)
    } else {
      _ = suggested(firm.ann, "GL", "General ledger", firm.finance)
    }

    wait(5s)
    expect tab.texts(css("tbody .status")) == ["Will be approved", "Will be approved"]

    tab.click("Will be approved (2)")
    tab.click("Import 2 meanings")
    expect tab.is_visible(changed) and saved_by(firm.fay).is_empty()
    expect tab.count(css("#notices button")) == 0
    wait(1s)
    if is_unseated {
      expect tab.texts(css("tbody .status")) == ["Will wait", "Will wait"]
      tab.click("Import 2 meanings")
      expect saved_by(firm.fay) == ["GL Finance waiting", "AR Finance waiting"]
    } else {
      expect tab.texts(css("tbody .status")) == ["Already there", "Will be approved"]
      tab.click("Import 1 meaning")
      expect saved_by(firm.fay) == ["AR Finance approved Fay"]
    }
  })
}

test "another change, or a lost reply, doesn't stop each row from being saved once" {
  play(() => {
    firm = Company()
    tab = previewing(firm.fay, two_rows)
    _ = suggested(firm.ann, "QB", "Quarterly bonus", firm.sales)
    tab.set_network(each(:ok, :lost_reply(1), :repeat(2s)))
    tab.click("Import 2 meanings")
    wait(10s)
    expect tab.is_visible("Imported 2 meanings: 2 approved, and 0 waiting for an editor.")
    expect not tab.is_visible(changed)
    expect saved_by(firm.fay) == ["GL Finance approved Fay", "AR Finance approved Fay"]

    tab.click("Import another sheet")
    expect tab.value(cells_field) == ""
  })
}

test "the screens fit a phone, even if the columns were mixed up" {
  play(() => {
    tab = previewing(
      Company().fay,
      "{two_rows}\n{"W".repeat(120)},{"x".repeat(200)},{"y".repeat(80)}",
    )
    for width in [1280, 390, 320] {
      tab.resize(width, 800)
      expect not tab.overflows_horizontally(css("html, .import-rows"))
    }

    for button in ["Cancel", "All acronyms"] {
      tab.click(button)
      expect not tab.overflows_horizontally(css("html"))
    }
  })
}
