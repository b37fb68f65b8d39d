// Searching the dictionary.
import sim
import test_tabs { BrowserTab, css }
import unicode
import server/scenarios
import ../share/sample_text { with_some_lowered }
import ./main { play }
import ./support/company { Company }
import ./support/entries { suggested }
import ./support/sheets { import_sheet, sheet_of }

with scenarios, test_tabs

fn company_with_spellings() -> Company {
  firm = Company()
  for (letters, expansion) in [
    ("U.S.", "United States"),
    ("Ph.D.", "Doctorate"),
    ("POC", "Proof of concept"),
    ("KPI", "Key figure"),
    ("CO2", "Carbon dioxide"),
    ("CO", "Change order"),
  ] {
    _ = suggested(firm.fay, letters, expansion, firm.finance)
  }

  _ = suggested(firm.sam, "P.O.C.", "Point of contact", firm.sales)
  firm
}

// Returns the meanings that are found, in alphabetical order.
fn search(tab: BrowserTab, typed: Str) -> List<Text> {
  tab.type(css("input[type=search]"), "")
  tab.paste(css("input[type=search]"), typed)
  test_tabs.wait(1s)
  tab.texts(css("tbody .with-note")).sorted()
}

test "an acronym is found with other dots, in the plural, in small letters or with a subscript" {
  play(() => {
    firm = company_with_spellings()
    tab = firm.ann.open_tab("/dictionary")
    expect search(tab, "US") == ["United States"]
    expect search(tab, "PhD") == ["Doctorate"] and search(tab, "phd") == ["Doctorate"]
    expect search(tab, "KPIs") == ["Key figure"] and search(tab, "kpis") == ["Key figure"]
    expect search(tab, "CO₂") == ["Carbon dioxide"]
    expect search(tab, "proof") == ["Proof of concept"]

    in_sales = firm.ann.open_tab("/dictionary?filter=used_by:Sales")
    for typed in ["POC", "P.O.C."] {
      expect search(tab, typed) == ["Point of contact", "Proof of concept"]
      expect search(in_sales, typed) == ["Point of contact"]
    }
  })
}

const acronyms: [Str] = ["KPI", "PhD", "TÜV", "H2O", "PM10", "R&D", "SOC-2", "DevOps"]

// Writes it in a way that a memo would take for the same acronym.
fn respelled(letters: Str) -> Text {
  var written = ""
  for i, part in unicode.graphemes(letters).list() {
    is_inside_word = i > 0
      and not "&-".contains(part)
      and not written.ends_with("&")
      and not written.ends_with("-")
    written.add(if is_inside_word and Sim.below(2) == 0 { ".{part}" } else { part })
  }

  with_some_lowered(written)
}

test "an acronym is found by any of its spellings, and no other is" (at: u8) {
  play(() => {
    (firm, wanted) = (Company(), at % acronyms.size)
    rows =
      List.filled_by(acronyms.size, i => "{respelled(acronyms[i])},Meaning {"z".repeat(i + 1)}")
    import_sheet(firm.fay, sheet_of(rows), firm.finance)

    tab = firm.ann.open_tab("/dictionary")
    typed = respelled(acronyms[wanted]) + sim.one_of(["", ".", "s", ".s"])
    for written in [typed, unicode.lower(typed), unicode.nfd(typed), "finance {typed} meaning"] {
      expect search(tab, written) == ["Meaning {"z".repeat(wanted + 1)}"]
    }

    expect search(tab, "{typed} sales").is_empty()
  })
}

test "any part of a row still finds it, with or without its subscripts" (from: u8, size: u8) {
  play(() => {
    firm = Company()
    import_sheet(firm.fay, sheet_of(["U.S.A.,CO₂ and NO2 limits,,See SO₂ etc."]), firm.finance)
    tab = firm.ann.open_tab("/dictionary")
    for cell in ["U.S.A.", "CO2 and NO2 limits", "See SO2 etc.", "Finance"] {
      start = from % cell.size
      part = cell[start..=start + size % (cell.size - start)]
      expect search(tab, with_some_lowered(part)).size == 1
    }
  })
}

test "a search doesn't take a point of sale for several purchase orders, or a dot for an acronym" {
  play(() => {
    firm = Company()
    _ = suggested(firm.fay, "PO", "Order", firm.finance)
    _ = suggested(firm.fay, "POS", "Till", firm.finance)
    tab = firm.ann.open_tab("/dictionary")
    expect search(tab, "POS") == ["Till"] and search(tab, "P.O.S.") == ["Till"]
    expect search(tab, "pos") == ["Order", "Till"] and search(tab, "P.O.s") == ["Order"]
    expect search(tab, ".").is_empty() and search(tab, "PO²").is_empty()
  })
}
