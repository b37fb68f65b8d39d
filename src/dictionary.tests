import calls { Seen }
import test_tabs { css }
import server/scenarios { anonymous }
import ./main { play }
import ./review
import ./support/company { Company }
import ./support/entries { suggested }

with scenarios

fn company_with_each_status() -> Company {
  firm = Company()
  _ = suggested(firm.sam, "PO", "Product owner", firm.sales)
  _ = suggested(firm.fay, "PO", "Purchase order", firm.finance)
  _ = suggested(firm.admin, "CI/CD", "Continuous delivery", "company")
  _ = suggested(firm.ann, "PO", "Post office", "company")
  for entry in [
    suggested(firm.ann, "PO", "Pay off", firm.finance),
    suggested(firm.fay, "PO", "Postal order", firm.finance),
  ] {
    firm.fay.send(Server.review.turn_down(Seen.of(entry), "Not here."))
  }

  firm
}

test "the dictionary lists just the approved meanings, and can be searched" with test_tabs {
  play(() => {
    tab = company_with_each_status().ann.open_tab("/dictionary")
    expect tab.texts(css("tbody tr")) == [
      "CI/CD Continuous delivery Company-wide",
      "PO Product owner Sales",
      "PO Purchase order Finance",
    ]
    tab.type(css("input[type=search]"), "deliv")
    test_tabs.wait(1s)
    expect tab.count(css("tbody tr")) == 1

    tab.click("CI/CD")
    tab.reload()
    expect tab.texts(css(".entry h3")) == ["CI/CD Continuous delivery"]
  })
}

test "an acronym's page hides other people's declined suggestions, and all reasons" with test_tabs {
  play(() => {
    firm = company_with_each_status()
    sam = firm.sam.open_tab("/dictionary/po")
    expect sam.texts(css("main h2, main h3")) == [
      "In use",
      "PO Purchase order",
      "PO Product owner",
      "Waiting for approval",
      "PO Post office",
      "Not in use",
      "PO Postal order",
    ]
    expect sam.texts(css(".entry button")) == ["Reword", "Retire"]
      and sam.count(css(".reason")) == 0

    ann = firm.ann.open_tab("/dictionary/P.O.")
    expect ann.is_visible("PO Pay off") and ann.count(css(".reason")) == 1
  })
}

test "an empty dictionary says so" with test_tabs {
  play(() => {
    tab = Company().ann.open_tab("/dictionary")
    expect tab.is_visible("No meaning has been approved yet.")
    tab.visit("/dictionary/XYZ")
    expect tab.is_visible("Nobody has explained XYZ yet.")
  })
}

test "a stranger can't read the dictionary" {
  play(() => {
    expect anonymous().send(Server.dictionary.glossary()) fails e and e.kind is :signed_out
    expect anonymous().send(Server.dictionary.awaited()) fails e and e.kind is :signed_out
    expect anonymous().send(Server.dictionary.look_up("PO")) fails e and e.kind is :signed_out
  })
}
