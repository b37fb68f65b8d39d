// The notes beside a memo, and above all its warnings.
import calls { Edit }
import test_tabs { css }
import server/scenarios { becomes_true }
import ../departments
import ../main { play }
import ../support/accounts { joined }
import ../support/company { Company, company_with_clashes }
import ../support/entries { suggested }
import ../support/reader { headings, reading }

with scenarios, test_tabs

test "the margin has the warnings, the ties, the gaps and the rest" {
  play(() => {
    tab = reading(
      company_with_clashes().ann,
      "HR wants the AR, GL and PR by EOD. Tell your AE by EOD.",
      "Finance",
    )
    expect headings(tab)
      == ["Different in Sales 3", "Could mean either 1", "Not explained yet 3", "Spelled out 2"]
    expect tab.texts(css(".margin .clashing li")) == [
      "HR Sales uses it for Hit rate, but here it’s Human resources.",
      "PR Sales uses the company-wide Public relations, but here it’s Purchase request.",
      "AE Sales uses it for Account executive, but the writer may not.",
    ]
    expect tab.texts(css(".memo-text .clashing abbr")) == ["HR", "PR", "AE"]
    expect tab.texts(css(".margin .tied li"))
      == ["AR Accounts receivable Finance Annual report Finance"]
    expect tab.texts(css(".margin .unexplained li")) == [
      "GL A suggestion is waiting for approval. Explain",
      "EOD Nobody has explained this. Explain",
      "AE Only explained elsewhere: Explain Account executive Sales",
    ]
    expect tab.texts(css(".margin .clear li"))
      == ["HR Human resources Company-wide", "PR Purchase request Finance"]
  })
}

test "a warning names each of the reader's meanings, and marks the first appearance" {
  play(() => {
    firm = company_with_clashes()
    _ = suggested(firm.sam, "AR", "Acceptance rate", firm.sales)
    tab = reading(firm.fay, "AR, AE, AR", "Sales")
    expect tab.texts(css(".margin .clashing li")) == [
      "AR Finance uses it for Accounts receivable or Annual report, but here it’s Acceptance rate.",
    ]

    sign = "[aria-label='Your department uses this differently']"
    expect tab.count(css(sign)) == 1 and tab.count(css(".acronym.first.clashing {sign}")) == 1
  })
}

test "a reader isn't warned of the same words with another hyphen" {
  play(() => {
    firm = Company()
    _ = suggested(firm.fay, "POS", "Point\u{2011}of\u{2011}sale", firm.finance)
    _ = suggested(firm.sam, "POS", "Point-of-sale", firm.sales)
    expect headings(reading(firm.ann, "POS", "Finance")) == ["Spelled out 1"]
  })
}

test "a newcomer gets warnings once she says which department she's in" {
  play(() => {
    _ = company_with_clashes()
    tab = reading(joined("nia"), "HR", "Finance")
    expect headings(tab) == ["Spelled out 1"]
    tab.type("Your department", "Sales")
    tab.click("Save department")
    expect headings(tab) == ["Different in Sales 1", "Spelled out 1"]

    tab.type("Memo", "Plain words.")
    expect tab.is_visible("No acronyms were found in this memo.")
  })
}

test "an open memo's warning follows the name of the reader's department" {
  play(() => {
    firm = Company()
    _ = suggested(firm.fay, "PO", "Purchase order", firm.finance)
    _ = suggested(firm.sam, "PO", "Product owner", firm.sales)
    tab = reading(firm.ann, "Send the PO.", "Finance")
    expect tab.texts(css(".margin .clashing h2")) == ["Different in Sales 1"]

    _ = firm.admin.send(Server.departments.rename(firm.sales, Edit.of("Sales", "Commercial")))
    expect becomes_true(5s, () => tab.is_visible("Different in Commercial 1"))
    expect tab.texts(css(".margin .clashing li"))
      == ["PO Commercial uses it for Product owner, but here it’s Purchase order."]
  })
}
