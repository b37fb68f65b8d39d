// An acronym is found however the memo writes it.
import test_tabs { css }
import server/scenarios
import ../main { play }
import ../support/company { Company, company_with_lookalikes }
import ../support/entries { suggested }
import ../support/reader { copy_of, headings, memo_in, reading }

with scenarios, test_tabs

test "both acronyms beside a slash are spelled out, though each has a lone letter there" {
  play(() => {
    firm = Company()
    _ = suggested(firm.fay, "R&D", "Research", firm.finance)
    _ = suggested(firm.fay, "P&L", "Profit", firm.finance)
    _ = suggested(firm.fay, "W-2", "Wages", firm.finance)
    _ = suggested(firm.fay, "W-4", "Withholding", firm.finance)
    tab = reading(firm.ann, "See the R&D/P&L split and your W-2/W-4.", "Finance")
    expect memo_in(tab)
      == "See the R&D [Research]/P&L [Profit] split and your W-2 [Wages]/W-4 [Withholding]."
    expect headings(tab) == ["Spelled out 4"]
  })
}

test "the plural of an acronym that ends in a small letter is spelled out" {
  play(() => {
    firm = Company()
    _ = suggested(firm.fay, "MSc", "Master of Science", firm.finance)
    tab = reading(firm.ann, "We fund two MScs. Each MSc takes a year.", "Finance")
    expect memo_in(tab) == "We fund two MScs [Master of Science]. Each MSc takes a year."
    expect headings(tab) == ["Spelled out 1"]
  })
}

test "an acronym gets its own meaning, however its hyphen or its accent was typed" {
  play(() => {
    firm = Company()
    _ = suggested(firm.fay, "SOC", "Security office", firm.finance)
    _ = suggested(firm.fay, "SOC-2", "Audit report", firm.finance)
    _ = suggested(firm.fay, "TÜV", "Inspectors", firm.finance)
    tab = reading(firm.ann, "Send the SOC\u{2011}2 to TU\u{308}V and the SOC.", "Finance")
    expect copy_of(tab)
      == "Send the SOC\u{2011}2 [Audit report] to TU\u{308}V [Inspectors] and the SOC [Security office]."
  })
}

test "a formula gets its own meaning, and a footnote's mark is no part of an acronym" {
  play(() => {
    tab = reading(company_with_lookalikes().ann, "Cut CO₂ by half. The CO is signed.", "Finance")
    expect copy_of(tab) == "Cut CO₂ [Carbon dioxide] by half. The CO [Change order] is signed."
    expect tab.texts(css(".margin .clashing strong")) == ["CO"]

    tab.type("Memo", "CO₂, or CO2")
    expect copy_of(tab) == "CO₂ [Carbon dioxide], or CO2" and headings(tab) == ["Spelled out 1"]

    tab.type("Memo", "SO₂ and PM₁₀")
    expect copy_of(tab) == "SO₂ and PM₁₀" and headings(tab) == ["Not explained yet 2"]
    expect tab.texts(css(".margin .unexplained strong")) == ["SO₂", "PM₁₀"]

    tab.type("Memo", "Raise a PO² now")
    expect copy_of(tab) == "Raise a PO [Purchase order]² now"
  })
}
