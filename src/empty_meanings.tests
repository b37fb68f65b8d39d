// A meaning has to say something.
import test_tabs
import server/scenarios { becomes_true }
import ../share/sheet
import ./account
import ./batches
import ./dictionary
import ./importing
import ./main { play }
import ./review
import ./suggestions
import ./support/company { Company }
import ./support/entries { fill_in, newest, suggested }
import ./support/old_data { play_on_old_empty_meanings, returning }
import ./support/queue { faults_of }
import ./support/reader { memo_in, reading }

with scenarios

const refusal = "A meaning needs at least one letter or digit."

test "a meaning with no letter or digit is refused, whatever its note says" with test_tabs {
  play(() => {
    (fay, (expansion, note)) =
      (Company().fay, each(("-", ""), ("\u{200b}", ""), ("???", "Ask Sam")))
    tab = fay.open_tab("/suggestions")
    fill_in(tab, "AR", expansion, ["Finance"])
    tab.type("Note (optional)", note)
    tab.click("Suggest")
    expect tab.is_visible(refusal) and fay.send(Server.suggestions.mine()).is_empty()
  })
}

test "a meaning can't be reworded to say nothing" with test_tabs {
  play(() => {
    firm = Company()
    _ = suggested(firm.fay, "PO", "Purchase order", firm.finance)
    tab = firm.fay.open_tab("/dictionary/PO")
    tab.click("Reword Purchase order for Finance")
    tab.type("Stands for", "…")
    tab.click("Save")
    expect tab.is_visible(refusal) and newest(firm.fay).entry.wording.expansion == "Purchase order"
  })
}

test "one letter or digit is enough, in any script" {
  play(() => {
    firm = Company()
    for (letters, expansion) in [
      ("KK", "株式会社"), ("CPP", "C++"), ("TFS", "24/7"), ("TH", "(٣)"),
    ] {
      expect suggested(firm.fay, letters, expansion, firm.finance).status is :approved
    }
  })
}

// ## Those that an earlier release saved

test "an empty meaning that was approved stays until it's retired, and can't come back"
    with test_tabs {
  play_on_old_empty_meanings(() => {
    (fay, ann) = (returning("fay"), returning("ann"))
    expect memo_in(reading(ann, "Send the AR.", "Finance")) == "Send the AR [-]."

    tab = fay.open_tab("/dictionary/AR")
    tab.click("Retire - for Finance")
    tab.type("Reason", "It says nothing.")
    tab.click("Retire it")
    tab.click("Approve - for Finance")
    expect tab.is_visible(refusal) and newest(fay).entry.status is :retired

    tab.click("Delete - for Finance")
    tab.click("Delete it")
    expect fay.send(Server.suggestions.mine()).is_empty()
  })
}

test "an empty suggestion can't be approved, and isn't awaited, until it's reworded"
    with test_tabs {
  play_on_old_empty_meanings(() => {
    (fay, ann) = (returning("fay"), returning("ann"))
    (tab, memo) = (fay.open_tab("/review"), reading(ann, "GL", "Finance"))
    tab.click("Approve - for Finance")
    expect tab.is_visible(refusal) and newest(ann).entry.status is :waiting
    expect memo.is_visible("Nobody has explained this.")

    tab.click("Reword - for Finance")
    tab.type("Stands for", "General ledger")
    tab.click("Save")
    expect becomes_true(5s, () => memo.is_visible("A suggestion is waiting for approval."))
    tab.click("Approve General ledger for Finance")
    expect becomes_true(5s, () => memo_in(memo) == "GL [General ledger]")
  })
}

test "an empty suggestion stops a batch's approval, and an empty meaning isn't imported" {
  play_on_old_empty_meanings(() => {
    (fay, ann) = (returning("fay"), returning("ann"))
    finance = fay.send(Server.account.me()).department_id else panic("she edits Finance")
    _ = suggested(ann, "QB", "Quarterly bonus", finance)
    ticked = fay.send(Server.review.desk()).waiting.map(it => it.listed.entry)
    expect faults_of(fay, Server.batches.approve(ticked)) == ["GL, “-”: {refusal}"]
    expect newest(ann).entry.status is :waiting
    fay.send(Server.batches.decline(ticked, "No."))

    download = sheet.write(fay.send(Server.dictionary.glossary()).meanings)
    lines = fay.send(Server.importing.preview(download, finance)).lines
    expect lines.map(line => line.problem?.name else "") == ["empty_meaning"]
  })
}
