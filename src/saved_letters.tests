// Which letters a meaning can be saved with.
import test_tabs { css }
import server/scenarios
import ./dictionary
import ./importing
import ./main { play }
import ./suggestions
import ./support/company { Company, company_with_lookalikes }
import ./support/entries { fill_in }
import ./support/old_data { play_on_old_marked_letters, returning }
import ./support/reader { copy_of, reading }
import ./support/sheets { sheet_of }

with scenarios, test_tabs

test "letters can be saved with a subscript, and are the same as with the digit" {
  play(() => {
    firm = company_with_lookalikes()
    tab = firm.fay.open_tab("/suggestions")
    fill_in(tab, "CO₂", "Carbon dioxide", ["Finance"])
    tab.click("Suggest")
    expect tab.is_visible("That meaning of CO2 has already been approved (Finance).")

    tab.type("Letters", "SO₂")
    tab.type("Stands for", "Sulphur dioxide")
    tab.click("Suggest")
    expect copy_of(reading(firm.ann, "SO2", "Finance")) == "SO2 [Sulphur dioxide]"
    expect firm.ann.open_tab("/dictionary/SO2").texts(css(".entry h3")) == ["SO₂ Sulphur dioxide"]
  })
}

test "letters that begin with an emoji's invisible mark are refused, in the form and in a sheet" {
  play(() => {
    firm = Company()
    tab = firm.fay.open_tab("/suggestions")
    fill_in(tab, "\u{fe0f}GL", "General ledger", ["Finance"])
    tab.click("Suggest")
    expect tab.is_visible("Enter one acronym with its capitals, such as PO, P&L, SaaS or Q3.")
    expect firm.fay.send(Server.suggestions.mine()).is_empty()

    text = sheet_of(["\u{fe0f}GL,General ledger"])
    lines = firm.fay.send(Server.importing.preview(text, firm.finance)).lines
    expect lines.map(line => line.problem?.name else "") == ["not_an_acronym"]
  })
}

test "such letters that were already saved stay out of memos, and can be retired" {
  play_on_old_marked_letters(() => {
    (fay, ann) = (returning("fay"), returning("ann"))
    expect ann.send(Server.dictionary.glossary()).meanings.size == 5
    memo = reading(ann, "", "Finance")
    for before in ["⚠\u{fe0f}", "🅿\u{fe0f}", "1\u{fe0f}\u{20e3}", "ที่"] {
      memo.type("Memo", "{before}PO overdue")
      expect copy_of(memo) == "{before}PO [Purchase order] overdue"
    }

    tab = fay.open_tab("/dictionary?search=postal")
    tab.click(css("tbody a"))
    tab.click("Retire Postal order for Finance")
    tab.type("Reason", "It only looks like PO.")
    tab.click("Retire it")
    expect tab.texts(css(".entry .status")) == ["Retired"]
    expect ann.send(Server.dictionary.glossary()).meanings.size == 4
  })
}
