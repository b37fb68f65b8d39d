// The cards that are shown until a memo is pasted.
import test_tabs { css }
import server/scenarios
import ../main { play }
import ../support/company { Company, company_with_clashes }
import ../support/entries { suggested }
import ../support/reader { reading }

with scenarios, test_tabs

test "before anything is pasted, the letters with the most meanings are shown" {
  play(() => {
    firm = company_with_clashes()
    _ = suggested(firm.sam, "PR", "Price review", firm.sales)
    _ = suggested(firm.fay, "AE", "account executive", firm.finance)
    expect firm.ann.open_tab("/").texts(css(".false-friend a")) == ["PR", "AR", "HR"]
  })
}

test "before anything is pasted, six acronyms are shown, and equals go by their letters" {
  play(() => {
    firm = Company()
    for letters in ["FF", "EE", "DD", "ZZ", "CC", "BB", "AA"] {
      for n in 1..=2 { _ = suggested(firm.fay, letters, "Item {n}", firm.finance) }
    }

    _ = suggested(firm.fay, "ZZ", "Item 3", firm.finance)
    expect firm.ann.open_tab("/").texts(css(".false-friend a"))
      == ["ZZ", "AA", "BB", "CC", "DD", "EE"]
  })
}

test "before anything is pasted, five of an acronym's meanings are named, and the rest counted" {
  play(() => {
    (firm, (count, rest)) = (Company(), each((5, ""), (6, " and 1 more"), (8, " and 3 more")))
    for n in 1..=count { _ = suggested(firm.fay, "FIN", "Item {n}", firm.finance) }
    _ = suggested(firm.sam, "FIN", "ITEM-1", firm.sales)
    named = "Item 1 Finance Sales Item 2 Finance Item 3 Finance Item 4 Finance Item 5 Finance"
    expect firm.ann.open_tab("/").texts(css(".false-friend")) == ["FIN {named}{rest}"]
    expect reading(firm.ann, "FIN", "Finance").count(css(".margin .tied p")) == count
  })
}
