// Follows README.md's example, so that it goes on working as it's shown.
import test_tabs { BrowserTab, css }
import server/scenarios
import ./main { play }
import ./support/accounts { signed_in }
import ./support/reader { choose, copy_of, headings }
import ./support/sheets { cells_field }

with scenarios, test_tabs

const readme: [u8] = embed "../README.md"

const rows: [Str] = [
  "Letters,Meaning,Department",
  "PO,Purchase order,Finance",
  "AR,Accounts receivable,Finance",
  "AR,Annual report,Finance",
  "HR,Human resources,Company-wide",
  "PO,Product owner,Sales",
]

const memo = "Send HR the PO and the AR by EOD. The PO is urgent."

const explained = "Send HR [Human resources] the PO [Purchase order] and the AR "
  + "[either Accounts receivable or Annual report] by EOD. The PO is urgent."

const warning = "Sales uses it for Product owner, but here it’s Purchase order."

expect (rows + [memo, explained, warning]).all(shown => readme.contains(shown))

fn become_editor(tab: BrowserTab, department: Str) {
  tab.click("Departments")
  tab.click("Appoint editors")
  tab.click("Change admin@example.com")
  tab.click("Set department or editor")
  tab.type("Their department", department)
  if not tab.is_checked("Editor of that department") { tab.click("Editor of that department") }
  tab.click("Save")
}

test "the example goes from an empty server to an explained memo" {
  play(() => {
    tab = signed_in("admin").open_tab("/departments")
    for name in ["Finance", "Sales"] {
      tab.type("New department", name)
      tab.click("Add department")
    }

    become_editor(tab, "Finance")
    tab.click("Dictionary")
    tab.click("Import")
    tab.paste(cells_field, rows.join("\n"))
    tab.click("Preview")
    tab.click("Import 5 meanings")
    expect tab.is_visible("Imported 5 meanings: 4 approved, and 1 waiting for an editor.")

    become_editor(tab, "Sales")
    tab.click(css("nav a[href='/review']"))
    tab.click("Approve Product owner for Sales")

    tab.click("Read")
    tab.paste("Memo", memo)
    choose(tab, "Finance")
    expect copy_of(tab) == explained
    expect headings(tab)
      == ["Different in Sales 1", "Could mean either 1", "Not explained yet 1", "Spelled out 2"]
    expect tab.texts(css(".margin .clashing li")) == ["PO {warning}"]
    expect tab.texts(css(".margin .unexplained li")) == ["EOD Nobody has explained this. Explain"]
  })
}
