// An editor's queue, for scenes that decide several suggestions together.
import calls { ExportCall }
import test_tabs { BrowserTab }
import server/scenarios { TestClient }
import ./company { Company }
import ./sheets { import_sheet, sheet_of }

// Ann has GL, AR and QB waiting for Finance, and AE for Sales.
pub fn company_with_queue() -> Company {
  firm = Company()
  rows: List<Text> = [
    "GL,General ledger",
    "AR,Annual report",
    "QB,Quarterly bonus",
    "AE,Account executive,Sales",
  ]
  import_sheet(firm.ann, sheet_of(rows), firm.finance)
  firm
}

pub const all_waiting: List<Text> = [
  "GL Finance waiting", "AR Finance waiting", "QB Finance waiting", "AE Sales waiting",
]

pub fn faults_of(editor: TestClient, call: ExportCall<()>) -> List<Text> {
  editor.send(call) catch refusal { return (refusal.others else []).map(it => it.message) }
  panic("it wasn't refused")
}

pub fn tick_from_menu(tab: BrowserTab, item: Str) {
  tab.click("Tick")
  tab.click(item)
}
