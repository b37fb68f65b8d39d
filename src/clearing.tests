// An admin clears up after someone who has left.
import calls { Seen }
import test_tabs { BrowserTab, css }
import server/scenarios
import ./company { Company, hired, newest, suggested, suggestion }
import ./main { play }
import ./review

with scenarios

// Bo has a meaning of each status, and GL is waiting in two departments. Ann has one waiting.
fn company_with_bo() -> Company {
  firm = Company()
  bo = hired(firm.admin, "Bo", firm.sales)
  _ = bo.send(suggestion("GL", "General ledger", [firm.finance, firm.sales]))
  firm.sam.send(Server.review.approve(Seen.of(suggested(bo, "AE", "Area expert", firm.sales))))
  declined = suggested(bo, "QB", "Quarterback", firm.sales)
  firm.sam.send(Server.review.turn_down(Seen.of(declined), "Not work."))
  firm.sam.send(Server.review.approve(Seen.of(suggested(bo, "TM", "Team", firm.sales))))
  firm.sam.send(Server.review.turn_down(Seen.of(newest(bo).entry), "Out of date."))
  _ = suggested(firm.ann, "GL", "Green light", firm.sales)
  firm
}

fn row_of(tab: BrowserTab, name: Str) -> Text? {
  tab.texts(css("tbody tr")).first_where(row => row.starts_with("{name} "))
}

test "People counts a person's waiting suggestions once for each department" with test_tabs {
  play(() => {
    tab = company_with_bo().admin.open_tab("/people")
    expect row_of(tab, "Bo") == "Bo bo@example.com Sales 2"
    expect row_of(tab, "Ann") == "Ann ann@example.com Sales 1"
    expect row_of(tab, "Sam") == "Sam sam@example.com Sales 0 Editor"
  })
}
