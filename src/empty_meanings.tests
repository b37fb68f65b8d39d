// A meaning has to say something.
import calls { Edit, Seen }
import test_tabs { css }
import server/scenarios
import ../share/meanings { Wording }
import ./company { Company, newest, suggested, suggestion }
import ./main { play }
import ./suggestions { fill_in }

with scenarios

const refusal = "A meaning needs at least one letter or digit."

test "a meaning with no letter or digit is refused, whatever its note says" with test_tabs {
  play(() => {
    (fay, (expansion, note)) =
      (Company().fay, each(("-", ""), ("\u{200b}", ""), ("???", "Ask Sam")))
    tab = fay.open_tab("/suggestions")
    fill_in(tab, "AR", expansion, ["Finance"])
    tab.type("Note (optional)", note)
    tab.click("Suggest")
    expect tab.is_visible(refusal) and fay.send(Server.suggestions.mine()).is_empty()
  })
}

test "a meaning can't be reworded to say nothing" with test_tabs {
  play(() => {
    firm = Company()
    _ = suggested(firm.fay, "PO", "Purchase order", firm.finance)
    tab = firm.fay.open_tab("/dictionary/PO")
    tab.click("Reword Purchase order for Finance")
    tab.type("Stands for", "…")
    tab.click("Save")
    expect tab.is_visible(refusal) and newest(firm.fay).entry.wording.expansion == "Purchase order"
  })
}

test "one letter or digit is enough, in any script" {
  play(() => {
    firm = Company()
    for (letters, expansion) in [
      ("KK", "株式会社"), ("CPP", "C++"), ("TFS", "24/7"), ("TH", "(٣)"),
    ] {
      expect suggested(firm.fay, letters, expansion, firm.finance).status is :approved
    }
  })
}
