// Downloading the dictionary as a spreadsheet.
import calls { Seen }
import csv
import test_tabs { css }
import server/scenarios
import ../share/meanings { Wording }
import ./departments
import ./dictionary
import ./importing
import ./main { play }
import ./review
import ./suggestions
import ./support/accounts { signed_in }
import ./support/company { Company, seat }
import ./support/entries { suggested }
import ./support/sheets { import_sheet }

with scenarios, test_tabs

const awkward_note = "Say \"e, q\"\n-ish"

// PO, KK and EQ are approved, and there's an entry of each other status.
fn awkward_company() -> Company {
  firm = Company()
  _ = suggested(firm.fay, "PO", "Purchase order", firm.finance)
  _ = suggested(firm.admin, "KK", "株式会社", "company")
  formula = Wording { expansion: "=SUM(A1)", note: awkward_note }
  _ = firm.fay.send(Server.suggestions.add("EQ", formula, [firm.finance]))
  _ = suggested(firm.ann, "GL", "General ledger", firm.finance)
  for author in [firm.ann, firm.fay] {
    entry = suggested(author, "QB", "Quarterly bonus", firm.finance)
    firm.fay.send(Server.review.turn_down(Seen.of(entry), "No."))
  }

  firm
}

fn downloaded_after_search(firm: Company) -> Text {
  tab = firm.ann.open_tab("/dictionary?search=KK")
  expect tab.count(css("tbody tr")) == 1
  tab.click("Download")
  [file] = tab.downloads() else panic("there should be one file")
  expect file.name == "acronyms.csv"
  file.body.utf8() else panic("it should be UTF-8")
}

test "the download has just the approved meanings, whatever was searched for" {
  play(() => {
    text = downloaded_after_search(awkward_company())
    expect text.starts_with("\u{feff}")
    expect csv.rows(text, ',').map(row => row.join("|")) == [
      "Letters|Meaning|Department|Note",
      "PO|Purchase order|Finance|",
      "KK|株式会社|Company-wide|",
      "EQ|'=SUM(A1)|Finance|Say \"e, q\"\n'-ish",
    ]
  })
}

test "importing the download gives back the same meanings" {
  var text = ""
  play(() => {
    firm = awkward_company()
    text = downloaded_after_search(firm)
    lines = firm.ann.send(Server.importing.preview(text, firm.sales)).lines
    expect lines.map(line => line.outcome) == [:already_there, :already_there, :already_there]
  })

  play(() => {
    admin = signed_in("admin")
    finance = admin.send(Server.departments.add("Finance"))
    seat(admin, "admin", finance, is_editor: true)
    import_sheet(admin, text, finance)
    meanings = admin.send(Server.dictionary.glossary()).meanings
    expect meanings.map(it => "{it.letters}|{it.expansion}|{it.used_by}|{it.note}") == [
      "PO|Purchase order|Finance|",
      "KK|株式会社|Company-wide|",
      "EQ|=SUM(A1)|Finance|{awkward_note}",
    ]
  })
}
