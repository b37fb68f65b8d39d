// Shouted words that have an apostrophe.
import test_tabs { css }
import server/scenarios { wait }
import ../main { play }
import ../support/company { Company, company_with_lookalikes }
import ../support/entries { suggested }
import ../support/reader { copy_of, headings, reading }

with scenarios, test_tabs

test "a shouted contraction is no acronym, but a possessive still is" {
  play(() => {
    tab = reading(
      company_with_lookalikes().ann,
      "DON'T wait, and DON’T call. We CAN'T. Ask the DON.",
      "Finance",
    )
    expect copy_of(tab)
      == "DON'T wait, and DON’T call. We CAN'T. Ask the DON [Director of nursing]."
    expect headings(tab) == ["Spelled out 1"]

    tab.type("Memo", "The DON's PO")
    expect copy_of(tab) == "The DON's [Director of nursing] PO [Purchase order]"
  })
}

test "a shouted WE'RE has WE in it, and Ph.D. is only found once it's in the dictionary" {
  play(() => {
    (firm, memo) = (Company(), "WE'RE hiring a Ph.D. with an M.B.A. DON'T wait.")
    tab = reading(firm.ann, memo, "Finance")
    expect copy_of(tab) == memo
    expect tab.texts(css(".margin .unexplained strong")) == ["WE", "M.B.A"]

    _ = suggested(firm.fay, "Ph.D.", "Doctorate", firm.finance)
    wait(5s)
    expect copy_of(tab) == "WE'RE hiring a Ph.D. [Doctorate] with an M.B.A. DON'T wait."
    expect tab.texts(css(".margin .unexplained strong")) == ["WE", "M.B.A"]
  })
}
