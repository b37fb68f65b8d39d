// Text that looks like an acronym, or like part of one, and isn't.
import test_tabs { BrowserTab, css }
import server/scenarios { wait }
import ./dictionary
import ./importing
import ./main { play, play_with }
import ./suggestions
import ./support/accounts { returning }
import ./support/company { Company }
import ./support/entries { fill_in, suggested }
import ./support/reader { copy_of, reading }
import ./support/sheets { sheet_of }

with scenarios, test_tabs

fn stocked_company() -> Company {
  firm = Company()
  for (letters, expansion) in [
    ("PO", "Purchase order"),
    ("CO", "Change order"),
    ("CO2", "Carbon dioxide"),
    ("SO", "Sales order"),
    ("DON", "Director of nursing"),
  ] {
    _ = suggested(firm.fay, letters, expansion, firm.finance)
  }

  _ = suggested(firm.sam, "PO", "Product owner", firm.sales)
  _ = suggested(firm.sam, "CO", "Commercial officer", firm.sales)
  _ = suggested(firm.admin, "HR", "Human resources", "company")
  _ = suggested(firm.admin, "PM", "Project manager", "company")
  firm
}

// Ann, who is in Sales, reads a memo from Finance.
fn ann_reads(memo: Str) -> BrowserTab { reading(stocked_company().ann, memo, "Finance") }

fn headings(tab: BrowserTab) -> List<Text> { tab.texts(css(".margin h2")) }

// ## Emoji and marks

test "an acronym straight after an emoji gets its meaning and its warning" {
  play(() => {
    tab = ann_reads("✔\u{fe0f}PO approved. The PO is filed.")
    expect copy_of(tab) == "✔\u{fe0f}PO [Purchase order] approved. The PO is filed."

    for emoji in ["⚠\u{fe0f}", "✔\u{fe0f}", "ℹ\u{fe0f}", "🅿\u{fe0f}", "1\u{fe0f}\u{20e3}"] {
      tab.type("Memo", "{emoji}PO overdue")
      expect copy_of(tab) == "{emoji}PO [Purchase order] overdue"
      expect headings(tab) == ["Different in Sales 1", "Spelled out 1"]
      expect tab.texts(css(".margin .clashing li"))
        == ["PO Sales uses it for Product owner, but here it’s Purchase order."]
    }
  })
}

test "a time or a link after an emoji is left alone, and an @ calls on someone" {
  play(() => {
    arrow = "➡\u{fe0f}"
    tab = ann_reads("{arrow}5 PM: call. Ask the PM.")
    expect copy_of(tab) == "{arrow}5 PM: call. Ask the PM [Project manager]."

    tab.type("Memo", "{arrow}www.HR.example.com")
    expect copy_of(tab) == "{arrow}www.HR.example.com" and headings(tab).is_empty()

    tab.type("Memo", "{arrow}@HR please check")
    expect copy_of(tab) == "{arrow}@HR [Human resources] please check"
  })
}

test "a Thai mark is no part of the acronym after it, but a letter's own accent is" {
  play(() => {
    firm = stocked_company()
    _ = suggested(firm.fay, "ÉTS", "Engineering school", firm.finance)
    tab = reading(firm.ann, "ติดต่อที่HRวันนี้ E\u{301}TS", "Finance")
    expect copy_of(tab) == "ติดต่อที่HR [Human resources]วันนี้ E\u{301}TS [Engineering school]"
  })
}

test "letters that begin with an emoji's invisible mark are refused, in the form and in a sheet" {
  play(() => {
    firm = Company()
    tab = firm.fay.open_tab("/suggestions")
    fill_in(tab, "\u{fe0f}GL", "General ledger", ["Finance"])
    tab.click("Suggest")
    expect tab.is_visible("Enter one acronym with its capitals, such as PO, P&L, SaaS or Q3.")
    expect firm.fay.send(Server.suggestions.mine()).is_empty()

    text = sheet_of(["\u{fe0f}GL,General ledger"])
    lines = firm.fay.send(Server.importing.preview(text, firm.finance)).lines
    expect lines.map(line => line.problem?.name else "") == ["not_an_acronym"]
  })
}

// An earlier release saved these. Fay edits Finance, which has PO approved as "Purchase order". It
// also has "Postal order" with U+FE0F before the PO, and one each with 🅿️, 1️⃣ and two Thai marks.
const old_state_0: [u8] = embed "../test/old_data/marked_letters/state.0"
const old_state_1: [u8] = embed "../test/old_data/marked_letters/state.1"

test "such letters that were already saved stay out of memos, and can be retired" {
  play_with([], files: [("data/state.0", old_state_0), ("data/state.1", old_state_1)], () => {
    (fay, ann) = (returning("fay"), returning("ann"))
    expect ann.send(Server.dictionary.glossary()).meanings.size == 5
    memo = reading(ann, "", "Finance")
    for before in ["⚠\u{fe0f}", "🅿\u{fe0f}", "1\u{fe0f}\u{20e3}", "ที่"] {
      memo.type("Memo", "{before}PO overdue")
      expect copy_of(memo) == "{before}PO [Purchase order] overdue"
    }

    tab = fay.open_tab("/dictionary?search=postal")
    tab.click(css("tbody a"))
    tab.click("Retire Postal order for Finance")
    tab.type("Reason", "It only looks like PO.")
    tab.click("Retire it")
    expect tab.texts(css(".entry .status")) == ["Retired"]
    expect ann.send(Server.dictionary.glossary()).meanings.size == 4
  })
}

// ## Subscripts

test "a formula gets its own meaning, and a footnote's mark is no part of an acronym" {
  play(() => {
    tab = ann_reads("Cut CO₂ by half. The CO is signed.")
    expect copy_of(tab) == "Cut CO₂ [Carbon dioxide] by half. The CO [Change order] is signed."
    expect tab.texts(css(".margin .clashing strong")) == ["CO"]

    tab.type("Memo", "CO₂, or CO2")
    expect copy_of(tab) == "CO₂ [Carbon dioxide], or CO2" and headings(tab) == ["Spelled out 1"]

    tab.type("Memo", "SO₂ and PM₁₀")
    expect copy_of(tab) == "SO₂ and PM₁₀" and headings(tab) == ["Not explained yet 2"]
    expect tab.texts(css(".margin .unexplained strong")) == ["SO₂", "PM₁₀"]

    tab.type("Memo", "Raise a PO² now")
    expect copy_of(tab) == "Raise a PO [Purchase order]² now"
  })
}

test "letters can be saved with a subscript, and are the same as with the digit" {
  play(() => {
    firm = stocked_company()
    tab = firm.fay.open_tab("/suggestions")
    fill_in(tab, "CO₂", "Carbon dioxide", ["Finance"])
    tab.click("Suggest")
    expect tab.is_visible("That meaning of CO2 has already been approved (Finance).")

    tab.type("Letters", "SO₂")
    tab.type("Stands for", "Sulphur dioxide")
    tab.click("Suggest")
    expect copy_of(reading(firm.ann, "SO2", "Finance")) == "SO2 [Sulphur dioxide]"
    expect firm.ann.open_tab("/dictionary/SO2").texts(css(".entry h3")) == ["SO₂ Sulphur dioxide"]
  })
}

// ## Contractions

test "a shouted contraction is no acronym, but a possessive still is" {
  play(() => {
    tab = ann_reads("DON'T wait, and DON’T call. We CAN'T. Ask the DON.")
    expect copy_of(tab)
      == "DON'T wait, and DON’T call. We CAN'T. Ask the DON [Director of nursing]."
    expect headings(tab) == ["Spelled out 1"]

    tab.type("Memo", "The DON's PO")
    expect copy_of(tab) == "The DON's [Director of nursing] PO [Purchase order]"
  })
}

test "a shouted WE'RE has WE in it, and Ph.D. is only found once it's in the dictionary" {
  play(() => {
    (firm, memo) = (Company(), "WE'RE hiring a Ph.D. with an M.B.A. DON'T wait.")
    tab = reading(firm.ann, memo, "Finance")
    expect copy_of(tab) == memo
    expect tab.texts(css(".margin .unexplained strong")) == ["WE", "M.B.A"]

    _ = suggested(firm.fay, "Ph.D.", "Doctorate", firm.finance)
    wait(5s)
    expect copy_of(tab) == "WE'RE hiring a Ph.D. [Doctorate] with an M.B.A. DON'T wait."
    expect tab.texts(css(".margin .unexplained strong")) == ["WE", "M.B.A"]
  })
}
