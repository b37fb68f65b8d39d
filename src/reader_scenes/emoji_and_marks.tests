// An emoji or a stray mark changes nothing after it.
import test_tabs { css }
import server/scenarios
import ../main { play }
import ../support/company { company_with_lookalikes }
import ../support/entries { suggested }
import ../support/reader { copy_of, headings, reading }

with scenarios, test_tabs

test "an acronym straight after an emoji gets its meaning and its warning" {
  play(() => {
    tab = reading(
      company_with_lookalikes().ann,
      "✔\u{fe0f}PO approved. The PO is filed.",
      "Finance",
    )
    expect copy_of(tab) == "✔\u{fe0f}PO [Purchase order] approved. The PO is filed."

    for emoji in ["⚠\u{fe0f}", "✔\u{fe0f}", "ℹ\u{fe0f}", "🅿\u{fe0f}", "1\u{fe0f}\u{20e3}"] {
      tab.type("Memo", "{emoji}PO overdue")
      expect copy_of(tab) == "{emoji}PO [Purchase order] overdue"
      expect headings(tab) == ["Different in Sales 1", "Spelled out 1"]
      expect tab.texts(css(".margin .clashing li"))
        == ["PO Sales uses it for Product owner, but here it’s Purchase order."]
    }
  })
}

test "a time or a link after an emoji is left alone, and an @ calls on someone" {
  play(() => {
    arrow = "➡\u{fe0f}"
    tab = reading(company_with_lookalikes().ann, "{arrow}5 PM: call. Ask the PM.", "Finance")
    expect copy_of(tab) == "{arrow}5 PM: call. Ask the PM [Project manager]."

    tab.type("Memo", "{arrow}www.HR.example.com")
    expect copy_of(tab) == "{arrow}www.HR.example.com" and headings(tab).is_empty()

    tab.type("Memo", "{arrow}@HR please check")
    expect copy_of(tab) == "{arrow}@HR [Human resources] please check"
  })
}

test "a Thai mark is no part of the acronym after it, but a letter's own accent is" {
  play(() => {
    firm = company_with_lookalikes()
    _ = suggested(firm.fay, "ÉTS", "Engineering school", firm.finance)
    tab = reading(firm.ann, "ติดต่อที่HRวันนี้ E\u{301}TS", "Finance")
    expect copy_of(tab) == "ติดต่อที่HR [Human resources]วันนี้ E\u{301}TS [Engineering school]"
  })
}
