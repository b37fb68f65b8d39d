// Sheets, and the steps that import them and undo that.
import calls { ExportCall, Seen }
import test_tabs { BrowserTab }
import server/scenarios { TestClient }
import ../importing
import ../undoing { Offer, Tally }

pub fn sheet_of(rows: [Text]) -> Text { "Letters,Meaning,Department,Note\n{rows.join("\n")}" }

pub fn sheet_with(letters: [Str]) -> Text { sheet_of(letters.map(it => "{it},Words for {it}")) }

pub const two_rows = sheet_of(["GL,General ledger", "AR,Annual report"])

// Has a row of every kind but one that was turned down.
pub const mixed_sheet = """
  Department|Letters|Meaning|Owner
  Finance|GL|General ledger|Fay
  |P.O.|purchase-order|
  |||
  sales|AE|Account executive|
  Company-wide|HR|Human resources|
  Finance|GLs|general ledger|
  Legal|NDA|Non-disclosure agreement|
  Finance|Capex|Capital expenditure|
  Finance|AR|???|
  Finance|PO|Postal order|
  """.replace("|", "\t")

// Previews the sheet, and returns the call that would confirm it.
pub fn confirmation(importer: TestClient, text: Str, scope_id: Str) -> ExportCall<()> {
  lines = importer.send(Server.importing.preview(text, scope_id)).lines
  Server.importing.confirm(Seen.of(lines), scope_id)
}

pub fn import_sheet(importer: TestClient, text: Str, scope_id: Str) {
  importer.send(confirmation(importer, text, scope_id))
}

pub fn offered(importer: TestClient) -> Offer {
  importer.send(Server.undoing.offer()) else panic("no undo is offered")
}

// Asks for the offer, and returns the call that would confirm it.
pub fn undo_call(importer: TestClient) -> ExportCall<Tally> {
  Server.undoing.undo(offered(importer))
}

pub const cells_field = "Paste a spreadsheet’s cells"

pub fn importing_for_finance(importer: TestClient) -> BrowserTab {
  tab = importer.open_tab("/dictionary")
  tab.click("Import")
  tab.type("For rows that have no department", "Finance")
  tab
}

pub fn previewing(importer: TestClient, text: Str) -> BrowserTab {
  tab = importing_for_finance(importer)
  tab.paste(cells_field, text)
  tab.click("Preview")
  tab
}
