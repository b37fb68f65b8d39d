// Searching the dictionary.
import test_tabs { BrowserTab, css }
import server/scenarios
import ./company { Company, suggested }
import ./main { play }

with scenarios, test_tabs

fn stocked_company() -> Company {
  firm = Company()
  for (letters, expansion) in [
    ("U.S.", "United States"),
    ("Ph.D.", "Doctorate"),
    ("POC", "Proof of concept"),
    ("KPI", "Key figure"),
    ("CO2", "Carbon dioxide"),
    ("CO", "Change order"),
  ] {
    _ = suggested(firm.fay, letters, expansion, firm.finance)
  }

  _ = suggested(firm.sam, "P.O.C.", "Point of contact", firm.sales)
  firm
}

// Returns the meanings that are found, in alphabetical order.
fn search(tab: BrowserTab, typed: Str) -> List<Text> {
  tab.type(css("input[type=search]"), typed)
  test_tabs.wait(1s)
  tab.texts(css("tbody .with-note")).sorted()
}

test "an acronym is found with other dots, in the plural, in small letters or with a subscript" {
  play(() => {
    firm = stocked_company()
    tab = firm.ann.open_tab("/dictionary")
    expect search(tab, "US") == ["United States"]
    expect search(tab, "PhD") == ["Doctorate"] and search(tab, "phd") == ["Doctorate"]
    expect search(tab, "KPIs") == ["Key figure"] and search(tab, "kpis") == ["Key figure"]
    expect search(tab, "CO₂") == ["Carbon dioxide"]
    expect search(tab, "proof") == ["Proof of concept"]

    in_sales = firm.ann.open_tab("/dictionary?filter=used_by:Sales")
    for typed in ["POC", "P.O.C."] {
      expect search(tab, typed) == ["Point of contact", "Proof of concept"]
      expect search(in_sales, typed) == ["Point of contact"]
    }
  })
}
