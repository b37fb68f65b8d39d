// Undoing an import from its two screens, against the real server.
import test_tabs { BrowserTab, css, open_tab }
import server/scenarios { TestClient, becomes_true, kill, start, wait }
import ./main { play }
import ./support/accounts { sign_in_by_form }
import ./support/company { Company, company_with_po, hired }
import ./support/entries { approve_for_finance, saved_by }
import ./support/reader { memo_in, reading }
import ./support/sheets { cells_field, import_sheet, previewing, sheet_of, sheet_with, two_rows }

with scenarios, test_tabs

// Returns the screen that follows the import.
fn imported(importer: TestClient, text: Str) -> BrowserTab {
  tab = previewing(importer, text)
  tab.click(css(".prompt .primary"))
  tab
}

fn ask(tab: BrowserTab) -> Text {
  tab.click("Undo import")
  tab.texts(css("dialog p")).join(" ")
}

test "she's asked first, can cancel, and is told what was removed" {
  play(() => {
    firm = company_with_po()
    list = firm.ann.open_tab("/suggestions")
    expect not list.is_visible("Undo import")

    tab = imported(firm.ann, sheet_with(["GL", "AR", "QB"]) + "\nAE,Account executive,Sales")
    expect ask(tab) == "You made it on Mar 1, 2027, 9:00 AM. 4 meanings will be removed."
    tab.click("Cancel")
    expect saved_by(firm.ann)
      == ["GL Finance waiting", "AR Finance waiting", "QB Finance waiting", "AE Sales waiting"]
    expect becomes_true(5s, () => list.is_visible("Undo import"))

    _ = ask(tab)
    tab.click("Undo it")
    expect tab.texts(css(".prompt p")) == ["Import undone: 4 meanings were removed."]
    expect tab.texts(css(".prompt button")) == ["Import another sheet"]
    expect becomes_true(5s, () => list.count(css(".entry")) == 0)
    expect not list.is_visible("Undo import")
    for editor in [firm.fay, firm.sam] {
      expect editor.open_tab("/review").is_visible("Nothing is waiting for you.")
    }

    expect reading(firm.ann, "Post it to the GL.", "Finance")
      .is_visible("Nobody has explained this.")
  })
}

test "an editor's approved meanings go with no reason, and her sheet can be imported again" {
  play(() => {
    firm = company_with_po()
    text = sheet_of([
      "GL,General ledger,Finance",
      "PO,Postal order,Finance",
      "P.O.,purchase order,Finance",
      "AE,Account executive,Sales",
    ])
    tab = imported(firm.fay, text)
    reader = reading(firm.ann, "The PO is in the GL.", "Finance")
    expect memo_in(reader)
      == "The PO [either Purchase order or Postal order] is in the GL [General ledger]."

    _ = ask(tab)
    tab.click("Undo it")
    expect tab.is_visible("Import undone: 3 meanings were removed.")
    expect becomes_true(5s, () => memo_in(reader) == "The PO [Purchase order] is in the GL.")
    expect firm.sam.open_tab("/review").is_visible("Nothing is waiting for you.")

    tab.click("Import another sheet")
    tab.paste(cells_field, text)
    tab.click("Preview")
    expect tab.texts(css("tbody .status"))
      == ["Will be approved", "Will be approved", "Already there", "Will wait"]
    tab.click("Import 3 meanings")
    expect tab.is_visible("Imported 3 meanings: 2 approved, and 1 waiting for an editor.")
    expect tab.is_visible("Undo import")
  })
}

test "her latest import can be undone a year later, after a restart and from another browser" {
  play(() => {
    firm = company_with_po()
    bo = hired(firm.admin, "Bo", firm.sales)
    import_sheet(firm.ann, sheet_with(["GL"]), firm.finance)
    wait(2h)
    import_sheet(firm.ann, sheet_with(["AR"]), firm.finance)
    preview = previewing(firm.ann, sheet_with(["QB"]))
    preview.click("Cancel")
    preview.close()
    import_sheet(bo, sheet_with(["TM"]), firm.finance)
    kill()
    wait(24h * 365)
    start([])

    (anns, bos) =
      (open_tab("/suggestions", browser: "Ann's"), open_tab("/suggestions", browser: "Bo's"))
    sign_in_by_form(anns, "ann", "a-password")
    expect ask(anns) == "You made it on Mar 1, 2027, 11:00 AM. 1 meaning will be removed."
    anns.click("Undo it")
    expect anns.is_visible("Import undone: 1 meaning was removed.")
    expect anns.texts(css(".entry h3")) == ["GL Words for GL"]
      and not anns.is_visible("Undo import")
    anns.reload()
    expect not anns.is_visible("Undo import")

    sign_in_by_form(bos, "bo", "a-password")
    expect bos.texts(css(".entry h3")) == ["TM Words for TM"] and bos.is_visible("Undo import")
  })
}

test "another import stops the undo that she was asked about, and a lost reply does no harm" {
  play(() => {
    firm = company_with_po()
    tab = imported(firm.ann, sheet_with(["GL"]))
    _ = ask(tab)
    _ = imported(firm.ann, sheet_with(["AR"]))
    wait(5s)
    tab.click("Undo it")
    expect tab.is_visible("Nothing was removed, since you've imported another sheet meanwhile.")
    expect saved_by(firm.ann) == ["GL Finance waiting", "AR Finance waiting"]

    _ = ask(tab)
    tab.set_network(each(:ok, :lost_reply(1), :repeat(2s)))
    tab.click("Undo it")
    wait(10s)
    expect tab.is_visible("Import undone: 1 meaning was removed.")
    expect tab.count(css("[role=alert]")) == 0 and not tab.is_visible("Undo import")
    expect saved_by(firm.ann) == ["GL Finance waiting"]
  })
}

test "the question closes, and she's told, if the import is undone in another tab" {
  play(() => {
    firm = Company()
    (tab, other) = (imported(firm.ann, two_rows), firm.ann.open_tab("/suggestions"))
    _ = (ask(tab), ask(other))
    other.click("Undo it")
    wait(5s)
    expect not tab.is_visible("Undo it") and not tab.is_visible("Undo import")
    expect tab.is_visible("This page changed before you could answer “Undo your latest import?”")
  })
}

const why = "will stay, since a meaning that has been approved can only be removed by its editor."

test "she's told how many stay, including one that's approved while she's being asked" {
  play(() => {
    firm = Company()
    import_sheet(firm.ann, sheet_with(["GL", "AR", "QB", "TM", "FX"]), firm.finance)
    approve_for_finance(firm, firm.ann, "GL")
    tab = firm.ann.open_tab("/suggestions")
    expect ask(tab).ends_with(" 4 meanings will be removed. 1 {why}")
    approve_for_finance(firm, firm.ann, "AR")
    wait(5s)
    tab.click("Undo it")
    expect tab.is_visible("Import undone: 3 meanings were removed. 2 {why}")
    expect tab.texts(css(".entry h3")) == ["AR Words for AR", "GL Words for GL"]
  })
}

test "an undo that can remove nothing says so, and ends the offer" {
  play(() => {
    firm = Company()
    tab = imported(firm.ann, sheet_with(["GL"]))
    approve_for_finance(firm, firm.ann, "GL")
    expect ask(tab).ends_with(" 0 meanings will be removed. 1 {why}")
    tab.click("Undo it")
    expect saved_by(firm.ann) == ["GL Finance approved Fay"] and not tab.is_visible("Undo import")
  })
}

test "undoing fits a phone" {
  play(() => {
    firm = Company()
    tab = imported(firm.ann, two_rows)
    approve_for_finance(firm, firm.ann, "GL")
    tab.resize(320, 640)
    if each(false, true) { tab.click("Suggestions") }
    for button in ["Undo import", "Undo it"] {
      expect not tab.overflows_horizontally(css("html, dialog"))
      tab.click(button)
    }

    expect tab.is_visible("Import undone: 1 meaning was removed. 1 {why}")
    expect not tab.overflows_horizontally(css("html"))
  })
}
