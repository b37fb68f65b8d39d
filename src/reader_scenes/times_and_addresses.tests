// Times, links and email addresses are left alone.
import test_tabs { BrowserTab, css }
import server/scenarios
import ../main { play }
import ../support/company { company_with_clashes }
import ../support/entries { suggested }
import ../support/reader { copy_of, headings, reading }

with scenarios, test_tabs

// Ann, who is in Sales, reads an email from Finance.
fn reading_email(email: Str) -> BrowserTab {
  firm = company_with_clashes()
  _ = suggested(firm.admin, "PM", "Project manager", "company")
  _ = suggested(firm.fay, "PO", "Purchase order", firm.finance)
  reading(firm.ann, email, "Finance")
}

test "the times in an email are left alone" {
  play(() => {
    tab = reading_email("Reply by 5.30 PM or 6  PM. Ask the PM.")
    expect copy_of(tab) == "Reply by 5.30 PM or 6  PM. Ask the PM [Project manager]."

    tab.type("Memo", "At 3:15\u{202f}PM Fay wrote: see the PM at 9.00\u{a0}AM.")
    expect copy_of(tab)
      == "At 3:15\u{202f}PM Fay wrote: see the PM [Project manager] at 9.00\u{a0}AM."
    expect headings(tab) == ["Spelled out 1"]
  })
}

test "an acronym beside an email address is explained and warned about" {
  play(() => {
    address = each("<hr@example.com>", "\u{a0}hr@example.com")
    tab = reading_email("Ask HR{address} now.")
    expect copy_of(tab) == "Ask HR [Human resources]{address} now."
    expect tab.texts(css(".margin .clashing li"))
      == ["HR Sales uses it for Hit rate, but here it’s Human resources."]
  })
}

test "a link's label is explained, and its own brackets aren't" {
  play(() => {
    tab = reading_email("Sign [the PO](https://example.com/Forms_(HR)).")
    expect copy_of(tab) == "Sign [the PO [Purchase order]](https://example.com/Forms_(HR))."
    expect tab.texts(css(".margin li")) == ["PO Purchase order Finance"]
  })
}

test "a link with no scheme is left alone, but dotted letters before a slash aren't one" {
  play(() => {
    tab = reading_email("See intranet.example.com/HR/forms or WWW.EXAMPLE.COM and ask HR.")
    expect copy_of(tab)
      == "See intranet.example.com/HR/forms or WWW.EXAMPLE.COM and ask HR [Human resources]."
    expect headings(tab) == ["Different in Sales 1", "Spelled out 1"]

    tab.type("Memo", "The 2027 PM told H.R./PO staff.")
    expect copy_of(tab)
      == "The 2027 PM [Project manager] told H.R. [Human resources]/PO [Purchase order] staff."
  })
}

test "a hundred pages of times and addresses come back as they were" {
  set_time_limit(2m)
  play(() => {
    line =
      "At 3:15\u{202f}PM José <JO@example.com> wrote: see intranet.example.com/HR by 5.30  PM.\n"
    thread = line.repeat(3_000)
    expect copy_of(reading_email("{thread}HR, PM"))
      == "{thread}HR [Human resources], PM [Project manager]"
  })
}
