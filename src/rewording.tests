// Rewording a meaning that has a line break, which only a sheet can give it.
import csv
import test_tabs { BrowserTab, css }
import server/scenarios
import ../share/sheet
import ./company { Company }
import ./dictionary
import ./importing { import_sheet, sheet_of }
import ./main { play }
import ./reader_scenes { copy_of, reading }

with scenarios, test_tabs

// Fay imports the meaning, and opens its page.
fn after_import(firm: Company, expansion: Str) -> BrowserTab {
  import_sheet(firm.fay, sheet_of(["T&E,\"{expansion}\""]), firm.finance)
  firm.fay.open_tab("/dictionary/T&E")
}

fn reword(tab: BrowserTab) { tab.click(css(".entry button", text: "Reword")) }

test "the form shows a line break as a space, and keeps it if only the note is changed" {
  play(() => {
    firm = Company()
    tab = after_import(firm, "Travel and\nentertainment")
    reword(tab)
    tab.type("Note (optional)", "Claimed monthly")
    tab.click("Save")
    download = sheet.write(firm.fay.send(Server.dictionary.glossary()).meanings)
    expect csv.rows(download, ',')[1]
      == ["T&E", "Travel and\nentertainment", "Finance", "Claimed monthly"]

    reword(tab)
    expect tab.value("Stands for") == "Travel and entertainment"
    tab.type("Stands for", "{tab.value("Stands for")} costs")
    tab.click("Save")
    expect copy_of(reading(firm.ann, "The T&E claim", "Finance"))
      == "The T&E [Travel and entertainment costs] claim"
  })
}
