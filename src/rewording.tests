// Rewording a meaning that has a line break, which only a sheet can give it.
import csv
import test_tabs { BrowserTab, css }
import server/scenarios { becomes_true }
import ../share/meanings { Wording }
import ../share/sheet
import ./dictionary
import ./main { play }
import ./support/company { Company }
import ./support/entries { newest, rewording }
import ./support/reader { copy_of, reading }
import ./support/sheets { import_sheet, sheet_of }

with scenarios, test_tabs

// Fay imports the meaning, and opens its page.
fn after_import(firm: Company, expansion: Str) -> BrowserTab {
  import_sheet(firm.fay, sheet_of(["T&E,\"{expansion}\""]), firm.finance)
  firm.fay.open_tab("/dictionary/T&E")
}

fn open_form(tab: BrowserTab) { tab.click(css(".entry button", text: "Reword")) }

test "the form shows a line break as a space, and keeps it if only the note is changed" {
  play(() => {
    firm = Company()
    tab = after_import(firm, "Travel and\nentertainment")
    open_form(tab)
    tab.type("Note (optional)", "Claimed monthly")
    tab.click("Save")
    download = sheet.write(firm.fay.send(Server.dictionary.glossary()).meanings)
    expect csv.rows(download, ',')[1]
      == ["T&E", "Travel and\nentertainment", "Finance", "Claimed monthly"]

    open_form(tab)
    expect tab.value("Stands for") == "Travel and entertainment"
    tab.type("Stands for", "{tab.value("Stands for")} costs")
    tab.click("Save")
    expect copy_of(reading(firm.ann, "The T&E claim", "Finance"))
      == "The T&E [Travel and entertainment costs] claim"
  })
}

// Each kind of line break, and other text that a field might not give back.
const gaps: [(Str, Str)] = [
  ("\n", " "), ("\r", " "), ("\r\n", " "), ("\u{b}", " "), ("\u{c}", " "), ("\u{85}", " "),
  ("\u{2028}", " "), ("\u{2029}", " "), ("\n\n", "  "), ("\t", "\t"), ("\u{a0}", "\u{a0}"),
  ("  ", "  "), ("\u{200b}", "\u{200b}"), ("\u{301}", "\u{301}"),
]

test "the form saves what it showed and what was typed, and leaves a field that wasn't touched" (
  picks: [u8; 3],
  changes_words: Bool,
  changes_note: Bool,
) {
  play(() => {
    chosen = picks.map(pick => gaps[pick % gaps.size])
    saved = "word" + chosen.map(gap => "{gap.0}word").join("")
    shown = "word" + chosen.map(gap => "{gap.1}word").join("")
    firm = Company()
    import_sheet(firm.fay, sheet_of(["T&E,\"{saved}\",,\"{saved}\""]), firm.finance)
    tab = firm.fay.open_tab("/dictionary/T&E")
    open_form(tab)
    expect tab.value("Stands for") == shown

    if changes_words {
      tab.focus("Stands for")
      tab.press("end")
      tab.press("s")
    }

    if changes_note { tab.type("Note (optional)", "A note") }
    tab.click("Save")
    expect tab.count(css("dialog")) == 0
    expect newest(firm.fay).entry.wording == Wording {
      expansion: if changes_words { "{shown}s" } else { saved },
      note: if changes_note { "A note" } else { saved },
    }
  })
}

test "a slip that's put right leaves the line break, and a refusal is shown at the field" {
  play(() => {
    firm = Company()
    tab = after_import(firm, "Travel and\nentertainment")
    open_form(tab)
    tab.type("Stands for", "x".repeat(121))
    tab.click("Save")
    expect tab.is_visible("Say what it stands for, in up to 120 characters.")
    expect tab.is_focused("Stands for")

    tab.type("Stands for", "Travel and entertainment")
    tab.click("Save")
    expect tab.count(css("dialog")) == 0
    expect newest(firm.fay).entry.wording.expansion == "Travel and\nentertainment"
  })
}

test "someone else's new words come into an open form, and outlast a change to its note" {
  play(() => {
    firm = Company()
    tab = after_import(firm, "Travel and\nentertainment")
    open_form(tab)
    tab.type("Note (optional)", "Claimed monthly")

    _ = firm.fay.send(rewording(newest(firm.fay).entry, "Travel and\nexpenses"))
    expect becomes_true(5s, () => tab.value("Stands for") == "Travel and expenses")

    // The first press is stopped, to point out the change.
    tab.click("Save")
    tab.click("Save")
    expect newest(firm.fay).entry.wording
      == Wording { expansion: "Travel and\nexpenses", note: "Claimed monthly" }
  })
}
