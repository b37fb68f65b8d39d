// Rewording a meaning.
import calls { Seen }
import csv
import test_tabs { BrowserTab, css }
import server/scenarios { becomes_true, wait }
import ../share/meanings { Wording }
import ../share/sheet
import ./dictionary
import ./main { play }
import ./review
import ./suggestions
import ./support/company { Company }
import ./support/entries { newest, rewording, suggested, suggestion }
import ./support/reader { copy_of, reading }
import ./support/sheets { import_sheet, sheet_of }

with scenarios, test_tabs

test "an author rewords a declined suggestion, and then withdraws it" {
  play(() => {
    firm = Company()
    entry = suggested(firm.ann, "PO", "Post office", firm.finance)
    firm.fay.send(Server.review.turn_down(Seen.of(entry), "Not here."))
    tab = firm.ann.open_tab("/suggestions")
    tab.click("Reword Post office for Finance")
    tab.type("Stands for", "Purchase order")
    tab.click("Suggest it again")
    expect tab.texts(css(".entry .status")) == ["Waiting"] and newest(firm.ann).reason is none

    tab.click("Withdraw Purchase order for Finance")
    tab.click("Withdraw it")
    expect tab.has_text(css(".empty"), "You haven’t suggested anything yet.")
    expect firm.fay.send(Server.review.approve(Seen.of(entry))) fails e
      and e.message == "That meaning has been removed."
  })
}

test "an author can't slip other words past an editor, before her approval or after it" {
  play(() => {
    firm = Company()
    entry = suggested(firm.ann, "PO", "Purchase order", firm.finance)
    tab = firm.fay.open_tab("/review")
    tab.hide()
    _ = firm.ann.send(rewording(entry, "Pay off"))
    expect firm.fay.send(Server.review.approve(Seen.of(entry))) fails e
      and e.code == "changed_elsewhere"

    tab.show()
    wait(2s)
    tab.click("Approve Pay off for Finance")
    expect tab.has_text(css("body"), "has changed since")
      and newest(firm.ann).entry.status is :waiting
    tab.click("Approve Pay off for Finance")
    expect firm.ann.send(rewording(newest(firm.ann).entry, "Pay out")) fails e
      and e.message == "Only its editor can change it."
  })
}

test "an editor's rewording stays approved, and leaves another department's entry alone" {
  play(() => {
    firm = Company()
    _ = firm.fay.send(suggestion("PO", "Purchase ordr", [firm.sales, firm.finance]))
    entry = newest(firm.fay).entry
    _ = firm.fay.send(rewording(entry, "Purchase order"))
    entries = firm.fay.send(Server.suggestions.mine())
      .map(it => "{it.entry.status.name}: {it.entry.wording.expansion}")
    expect entries == ["approved: Purchase order", "waiting: Purchase ordr"]
    expect firm.fay.send(rewording(entry, "From a stale form")) fails e
      and e.code == "changed_elsewhere"
  })
}

// ## A line break, which only a sheet can give a meaning

// Fay imports the meaning, and opens its page.
fn after_import(firm: Company, expansion: Str) -> BrowserTab {
  import_sheet(firm.fay, sheet_of(["T&E,\"{expansion}\""]), firm.finance)
  firm.fay.open_tab("/dictionary/T&E")
}

fn open_form(tab: BrowserTab) { tab.click(css(".entry button", text: "Reword")) }

test "the form shows a line break as a space, and keeps it if only the note is changed" {
  play(() => {
    firm = Company()
    tab = after_import(firm, "Travel and\nentertainment")
    open_form(tab)
    tab.type("Note (optional)", "Claimed monthly")
    tab.click("Save")
    download = sheet.write(firm.fay.send(Server.dictionary.glossary()).meanings)
    expect csv.rows(download, ',')[1]
      == ["T&E", "Travel and\nentertainment", "Finance", "Claimed monthly"]

    open_form(tab)
    expect tab.value("Stands for") == "Travel and entertainment"
    tab.type("Stands for", "{tab.value("Stands for")} costs")
    tab.click("Save")
    expect copy_of(reading(firm.ann, "The T&E claim", "Finance"))
      == "The T&E [Travel and entertainment costs] claim"
  })
}

// Each kind of line break, and other text that a field might not give back.
const gaps: [(Str, Str)] = [
  ("\n", " "), ("\r", " "), ("\r\n", " "), ("\u{b}", " "), ("\u{c}", " "), ("\u{85}", " "),
  ("\u{2028}", " "), ("\u{2029}", " "), ("\n\n", "  "), ("\t", "\t"), ("\u{a0}", "\u{a0}"),
  ("  ", "  "), ("\u{200b}", "\u{200b}"), ("\u{301}", "\u{301}"),
]

test "the form saves what it showed and what was typed, and leaves a field that wasn't touched" (
  picks: [u8; 3],
  changes_words: Bool,
  changes_note: Bool,
) {
  play(() => {
    chosen = picks.map(pick => gaps[pick % gaps.size])
    saved = "word" + chosen.map(gap => "{gap.0}word").join("")
    shown = "word" + chosen.map(gap => "{gap.1}word").join("")
    firm = Company()
    import_sheet(firm.fay, sheet_of(["T&E,\"{saved}\",,\"{saved}\""]), firm.finance)
    tab = firm.fay.open_tab("/dictionary/T&E")
    open_form(tab)
    expect tab.value("Stands for") == shown

    if changes_words {
      tab.focus("Stands for")
      tab.press("end")
      tab.press("s")
    }

    if changes_note { tab.type("Note (optional)", "A note") }
    tab.click("Save")
    expect tab.count(css("dialog")) == 0
    expect newest(firm.fay).entry.wording == Wording {
      expansion: if changes_words { "{shown}s" } else { saved },
      note: if changes_note { "A note" } else { saved },
    }
  })
}

test "a slip that's put right leaves the line break, and a refusal is shown at the field" {
  play(() => {
    firm = Company()
    tab = after_import(firm, "Travel and\nentertainment")
    open_form(tab)
    tab.type("Stands for", "x".repeat(121))
    tab.click("Save")
    expect tab.is_visible("Say what it stands for, in up to 120 characters.")
    expect tab.is_focused("Stands for")

    tab.type("Stands for", "Travel and entertainment")
    tab.click("Save")
    expect tab.count(css("dialog")) == 0
    expect newest(firm.fay).entry.wording.expansion == "Travel and\nentertainment"
  })
}

test "someone else's new words come into an open form, and outlast a change to its note" {
  play(() => {
    firm = Company()
    tab = after_import(firm, "Travel and\nentertainment")
    open_form(tab)
    tab.type("Note (optional)", "Claimed monthly")

    _ = firm.fay.send(rewording(newest(firm.fay).entry, "Travel and\nexpenses"))
    expect becomes_true(5s, () => tab.value("Stands for") == "Travel and expenses")

    // The first press is stopped, to point out the change.
    tab.click("Save")
    tab.click("Save")
    expect newest(firm.fay).entry.wording
      == Wording { expansion: "Travel and\nexpenses", note: "Claimed monthly" }
  })
}
