// A reader pastes a memo into the real page.
import calls { Edit, Seen }
import test_server
import test_tabs { BrowserTab, css }
import server/scenarios { becomes_true, checkpoint, count_writes_containing, wait }
import ../share/meanings { Wording }
import ./departments
import ./main { play }
import ./people
import ./review
import ./suggestions
import ./support/accounts { id_of, joined, sign_in_by_form }
import ./support/company { Company }
import ./support/entries { newest, suggested }
import ./support/reader { choose, copy_of, memo_in, reading }

with scenarios, test_tabs

fn stocked_company() -> Company {
  firm = Company()
  _ = suggested(firm.admin, "PR", "Public relations", "company")
  _ = suggested(firm.admin, "HR", "Human resources", "company")
  _ = suggested(firm.fay, "PR", "Purchase request", firm.finance)
  _ = suggested(firm.fay, "AR", "Accounts receivable", firm.finance)
  _ = suggested(firm.fay, "AR", "Annual report", firm.finance)
  _ = suggested(firm.sam, "HR", "Hit rate", firm.sales)
  _ = suggested(firm.sam, "AE", "Account executive", firm.sales)
  _ = suggested(firm.ann, "GL", "General ledger", firm.finance)
  firm
}

test "a memo is explained by where it came from, and can be copied" {
  play(() => {
    tab = reading(stocked_company().ann, "Send HR the PR.\nEach PR needs an AR.", "Finance")
    expect memo_in(tab)
      == "Send HR [Human resources] the PR [Purchase request]. Each PR needs an AR [either Accounts receivable or Annual report]."
    expect tab.attribute(css(".acronym:not(.first)"), "data-tip") == "Purchase request"

    choose(tab, "Sales")
    tab.click("Copy")
    expect tab.copied() == "Send HR [Hit rate] the PR [Public relations].\nEach PR needs an AR."
  })
}

test "nothing is spelled out until the reader says where the memo came from" {
  play(() => {
    tab = reading(stocked_company().ann, "PR", "Finance")
    tab.click("Clear")
    tab.paste("Memo", "HR")
    expect memo_in(tab) == "" and tab.has_text(css(".empty"), "Now choose where it came from")
    choose(tab, "I’m not sure")
    expect memo_in(tab) == "HR [either Human resources or Hit rate]"
  })
}

test "a company-wide memo gets no department's meaning, not even the reader's" {
  play(() => {
    tab = reading(stocked_company().ann, "PR, HR, AE", "Company-wide")
    expect memo_in(tab) == "PR [Public relations], HR [Human resources], AE"
    expect tab.texts(css(".margin .clashing strong")) == ["HR", "AE"]
    expect tab.texts(css(".margin .unexplained strong")) == ["AE"]
  })
}

test "the longest letters and words, in the widest characters, are saved and spelled out" {
  play(() => {
    (firm, letters, words) = (Company(), "𐐀".repeat(16), "𐐀".repeat(120))
    _ = suggested(firm.fay, letters, words, firm.finance)
    expect memo_in(reading(firm.ann, letters, "Finance")) == "{letters} [{words}]"
  })
}

test "an open memo uses a meaning from when it's approved until it's retired" {
  play(() => {
    firm = stocked_company()
    tab = reading(firm.ann, "GL", "Finance")
    expect memo_in(tab) == "GL"
    firm.fay.send(Server.review.approve(Seen.of(newest(firm.ann).entry)))
    expect becomes_true(5s, () => memo_in(tab) == "GL [General ledger]")
    firm.fay.send(Server.review.turn_down(Seen.of(newest(firm.ann).entry), "Replaced."))
    expect becomes_true(5s, () => memo_in(tab) == "GL")
  })
}

test "a memo is explained with no help from the server" {
  play(() => {
    tab = stocked_company().ann.open_tab("/")
    tab.set_network(:offline)
    tab.paste("Memo", "PR")
    choose(tab, "Finance")
    expect memo_in(tab) == "PR [Purchase request]"
  })
}

test "a memo is read even if the waiting suggestions can't be fetched" {
  play(() => {
    tab = stocked_company().ann.open_tab("/dictionary")
    tab.set_network(:lost_request(test_server.every_time), only: "/dictionary/awaited")
    tab.click("Read")
    tab.paste("Memo", "PR GL AE")
    choose(tab, "Finance")
    expect memo_in(tab) == "PR [Purchase request] GL AE"
    expect tab.texts(css(".gap p"))
      == ["Suggestions haven’t loaded.", "Suggestions haven’t loaded. Only explained elsewhere:"]

    tab.set_network(:ok)
    expect becomes_true(1m, () => tab.is_visible("A suggestion is waiting for approval."))
  })
}

test "a memo lasts through a visit to the dictionary, but is saved nowhere" {
  play(() => {
    (ann, since) = (Company().ann, checkpoint())
    tab = reading(ann, "HR plans layoffs", "Finance")
    tab.click("Dictionary")
    tab.back()
    wait(1m)
    expect memo_in(tab) == "HR plans layoffs" and tab.address() == "/"
    expect count_writes_containing("layoffs") == 0 and not since.was_logged("layoffs")

    tab.type("Memo", "More layoffs")
    tab.reload()
    expect not tab.screen().contains("layoffs")

    tab.type("Memo", "More layoffs")
    tab.close()
    expect not ann.open_tab("/").screen().contains("layoffs")
  })
}

test "the next person at a browser doesn't find the memo" {
  play(() => {
    firm = Company()
    tab = reading(firm.ann, "HR plans layoffs", "Finance")
    if each("signs out", "is disabled") == "signs out" {
      tab.click("Account")
      tab.click("Sign out")
    } else {
      firm.admin.send(Server.people.set_disabled(id_of(firm.admin, "Ann"), true))
      expect becomes_true(1m, () => tab.is_visible("Your session has ended."))
    }

    sign_in_by_form(tab, "sam", "a-password")
    expect tab.value("Memo") == "" and not tab.screen().contains("layoffs")
  })
}

test "the margin has the warnings, the ties, the gaps and the rest" {
  play(() => {
    tab = reading(
      stocked_company().ann,
      "HR wants the AR, GL and PR by EOD. Tell your AE by EOD.",
      "Finance",
    )
    expect tab.texts(css(".margin h2"))
      == ["Different in Sales 3", "Could mean either 1", "Not explained yet 3", "Spelled out 2"]
    expect tab.texts(css(".margin .clashing li")) == [
      "HR Sales uses it for Hit rate, but here it’s Human resources.",
      "PR Sales uses the company-wide Public relations, but here it’s Purchase request.",
      "AE Sales uses it for Account executive, but the writer may not.",
    ]
    expect tab.texts(css(".memo-text .clashing abbr")) == ["HR", "PR", "AE"]
    expect tab.texts(css(".margin .tied li"))
      == ["AR Accounts receivable Finance Annual report Finance"]
    expect tab.texts(css(".margin .unexplained li")) == [
      "GL A suggestion is waiting for approval. Explain",
      "EOD Nobody has explained this. Explain",
      "AE Only explained elsewhere: Explain Account executive Sales",
    ]
    expect tab.texts(css(".margin .clear li"))
      == ["HR Human resources Company-wide", "PR Purchase request Finance"]
  })
}

test "another department's meaning isn't passed off as the suggestion that's waiting" {
  play(() => {
    firm = stocked_company()
    _ = suggested(firm.ann, "AE", "Accrued expense", firm.finance)
    expect reading(firm.fay, "AE", "Finance").texts(css(".margin li")) == [
      "AE A suggestion is waiting for approval. Only explained elsewhere: Explain Account executive Sales",
    ]
  })
}

test "a note on a gap says each thing that's true of it, and no other" {
  play(() => {
    (firm, is_waiting, has_hint) = (Company(), each(false, true), each(false, true))
    if is_waiting { _ = suggested(firm.ann, "AE", "Accrued expense", "company") }
    if has_hint {
      _ = suggested(firm.sam, "AE", "Account executive", firm.sales)
    }

    tab = reading(firm.fay, "AE", each("Finance", "Company-wide"))
    note = tab.texts(css(".margin .unexplained li")).join("")
    expect note.contains("waiting for approval") == is_waiting
    expect note.contains("Account executive") == has_hint
    expect note.contains("Only explained elsewhere") == has_hint
    expect note.contains("Nobody has explained") == not (is_waiting or has_hint)
  })
}

test "a warning names each of the reader's meanings, and marks the first appearance" {
  play(() => {
    firm = stocked_company()
    _ = suggested(firm.sam, "AR", "Acceptance rate", firm.sales)
    tab = reading(firm.fay, "AR, AE, AR", "Sales")
    expect tab.texts(css(".margin .clashing li")) == [
      "AR Finance uses it for Accounts receivable or Annual report, but here it’s Acceptance rate.",
    ]

    sign = "[aria-label='Your department uses this differently']"
    expect tab.count(css(sign)) == 1 and tab.count(css(".acronym.first.clashing {sign}")) == 1
  })
}

test "a newcomer gets warnings once she says which department she's in" {
  play(() => {
    _ = stocked_company()
    tab = reading(joined("nia"), "HR", "Finance")
    expect tab.texts(css(".margin h2")) == ["Spelled out 1"]
    tab.type("Your department", "Sales")
    tab.click("Save department")
    expect tab.texts(css(".margin h2")) == ["Different in Sales 1", "Spelled out 1"]

    tab.type("Memo", "Plain words.")
    expect tab.is_visible("No acronyms were found in this memo.")
  })
}

test "an open memo's warning follows the name of the reader's department" {
  play(() => {
    firm = Company()
    _ = suggested(firm.fay, "PO", "Purchase order", firm.finance)
    _ = suggested(firm.sam, "PO", "Product owner", firm.sales)
    tab = reading(firm.ann, "Send the PO.", "Finance")
    expect tab.texts(css(".margin .clashing h2")) == ["Different in Sales 1"]

    _ = firm.admin.send(Server.departments.rename(firm.sales, Edit.of("Sales", "Commercial")))
    expect becomes_true(5s, () => tab.is_visible("Different in Commercial 1"))
    expect tab.texts(css(".margin .clashing li"))
      == ["PO Commercial uses it for Product owner, but here it’s Purchase order."]
  })
}

test "a reader explains a gap for the memo's department, and only its letters are saved" {
  play(() => {
    ann = Company().ann
    tab = reading(ann, "Announce the layoffs by EOD.", "Finance")
    tab.click("Explain EOD")
    tab.type("Stands for", "End of day")
    tab.click("Suggest")
    expect tab.is_visible("A suggestion is waiting for approval.")
    expect newest(ann).entry.letters == "EOD" and newest(ann).used_by == "Finance"
    expect count_writes_containing("End of day") > 0 and count_writes_containing("layoffs") == 0
  })
}

test "an explained memo has no link, which would tell the server what's in it" {
  play(() => {
    tab = reading(stocked_company().ann, "HR AR GL AE EOD HR https://example.com", "Finance")
    expect tab.texts(css(".explained .margin h2")).size == 4
    expect tab.count(css(".explained [href]")) == 0
  })
}

test "a suggestion that's begun and never sent leaves the memo's letters nowhere" {
  play(() => {
    (ann, since) = (Company().ann, checkpoint())
    tab = reading(ann, "Announce the XRIF.", "Finance")
    tab.click("Explain XRIF")
    expect tab.value("Letters") == "XRIF"
    expect tab.value("Stands for") == "" and tab.value("Note (optional)") == ""

    tab.type("Stands for", "XRIF means layoffs")
    wait(1m)
    tab.hide()
    expect not all_stored(tab).contains("XRIF") and not tab.title().contains("XRIF")
    expect count_writes_containing("XRIF") == 0 and since.places_reached("XRIF").is_empty()

    tab.reload()
    expect not all_stored(tab).contains("XRIF") and tab.address() == "/"
  })
}

// Every key and value that the page has left in the browser.
fn all_stored(tab: BrowserTab) -> Text {
  var all = ""
  for area in test_tabs.TabStorageArea.all {
    for key in tab.stored_keys(area) { all.add("{key}={tab.stored(area, key) else ""}\n") }
  }

  all
}

test "a memo of a hundred pages is explained to its end" {
  set_time_limit(2m)
  play(() => {
    line =
      "Please send the café’s figures for this quarter to HR before anyone signs the contract.\n"
    tab = reading(stocked_company().ann, "{line.repeat(3_000)}PR", "Finance")
    expect tab.texts(css(".gloss")) == ["[Human resources]", "[Purchase request]"]
  })
}

test "before anything is pasted, the letters with the most meanings are shown" {
  play(() => {
    firm = stocked_company()
    _ = suggested(firm.sam, "PR", "Price review", firm.sales)
    _ = suggested(firm.fay, "AE", "account executive", firm.finance)
    expect firm.ann.open_tab("/").texts(css(".false-friend a")) == ["PR", "AR", "HR"]
  })
}

test "before anything is pasted, six acronyms are shown, and equals go by their letters" {
  play(() => {
    firm = Company()
    for letters in ["FF", "EE", "DD", "ZZ", "CC", "BB", "AA"] {
      for n in 1..=2 { _ = suggested(firm.fay, letters, "Item {n}", firm.finance) }
    }

    _ = suggested(firm.fay, "ZZ", "Item 3", firm.finance)
    expect firm.ann.open_tab("/").texts(css(".false-friend a"))
      == ["ZZ", "AA", "BB", "CC", "DD", "EE"]
  })
}

test "before anything is pasted, five of an acronym's meanings are named, and the rest counted" {
  play(() => {
    (firm, (count, rest)) = (Company(), each((5, ""), (6, " and 1 more"), (8, " and 3 more")))
    for n in 1..=count { _ = suggested(firm.fay, "FIN", "Item {n}", firm.finance) }
    _ = suggested(firm.sam, "FIN", "ITEM-1", firm.sales)
    named = "Item 1 Finance Sales Item 2 Finance Item 3 Finance Item 4 Finance Item 5 Finance"
    expect firm.ann.open_tab("/").texts(css(".false-friend")) == ["FIN {named}{rest}"]
    expect reading(firm.ann, "FIN", "Finance").count(css(".margin .tied p")) == count
  })
}

test "a meaning that two departments share is shown once, with its note" {
  play(() => {
    firm = Company()
    wording = Wording { expansion: "Financial year", note: "April to March." }
    _ = firm.fay.send(Server.suggestions.add("FY", wording, [firm.finance]))
    _ = firm.sam.send(Server.suggestions.add("FY", wording, [firm.sales]))
    tab = reading(firm.ann, "FY27", "I’m not sure")
    expect tab.texts(css(".margin li")) == ["FY Financial year Finance Sales April to March."]
  })
}

test "a shared meaning is one side of a tie, in its first wording, with each who uses it" {
  play(() => {
    firm = Company()
    _ = suggested(firm.fay, "POS", "Point of sale", firm.finance)
    _ = suggested(firm.sam, "POS", "point-of-sale", firm.sales)
    _ = suggested(firm.admin, "POS", "Position", "company")
    tab = reading(firm.ann, "The POS", "I’m not sure")
    expect copy_of(tab) == "The POS [either Point of sale or Position]"
    expect tab.texts(css(".margin h2")) == ["Could mean either 1"]
    expect tab.texts(css(".margin .tied p"))
      == ["Point of sale Finance Sales", "Position Company-wide"]
  })
}

test "both acronyms beside a slash are spelled out, though each has a lone letter there" {
  play(() => {
    firm = Company()
    _ = suggested(firm.fay, "R&D", "Research", firm.finance)
    _ = suggested(firm.fay, "P&L", "Profit", firm.finance)
    _ = suggested(firm.fay, "W-2", "Wages", firm.finance)
    _ = suggested(firm.fay, "W-4", "Withholding", firm.finance)
    tab = reading(firm.ann, "See the R&D/P&L split and your W-2/W-4.", "Finance")
    expect memo_in(tab)
      == "See the R&D [Research]/P&L [Profit] split and your W-2 [Wages]/W-4 [Withholding]."
    expect tab.texts(css(".margin h2")) == ["Spelled out 4"]
  })
}

test "the plural of an acronym that ends in a small letter is spelled out" {
  play(() => {
    firm = Company()
    _ = suggested(firm.fay, "MSc", "Master of Science", firm.finance)
    tab = reading(firm.ann, "We fund two MScs. Each MSc takes a year.", "Finance")
    expect memo_in(tab) == "We fund two MScs [Master of Science]. Each MSc takes a year."
    expect tab.texts(css(".margin h2")) == ["Spelled out 1"]
  })
}

test "an acronym gets its own meaning, however its hyphen or its accent was typed" {
  play(() => {
    firm = Company()
    _ = suggested(firm.fay, "SOC", "Security office", firm.finance)
    _ = suggested(firm.fay, "SOC-2", "Audit report", firm.finance)
    _ = suggested(firm.fay, "TÜV", "Inspectors", firm.finance)
    tab = reading(firm.ann, "Send the SOC\u{2011}2 to TU\u{308}V and the SOC.", "Finance")
    expect copy_of(tab)
      == "Send the SOC\u{2011}2 [Audit report] to TU\u{308}V [Inspectors] and the SOC [Security office]."
  })
}

test "a reader isn't warned of the same words with another hyphen" {
  play(() => {
    firm = Company()
    _ = suggested(firm.fay, "POS", "Point\u{2011}of\u{2011}sale", firm.finance)
    _ = suggested(firm.sam, "POS", "Point-of-sale", firm.sales)
    expect reading(firm.ann, "POS", "Finance").texts(css(".margin h2")) == ["Spelled out 1"]
  })
}

// Ann, who is in Sales, reads an email from Finance.
fn reading_email(email: Str) -> BrowserTab {
  firm = stocked_company()
  _ = suggested(firm.admin, "PM", "Project manager", "company")
  _ = suggested(firm.fay, "PO", "Purchase order", firm.finance)
  reading(firm.ann, email, "Finance")
}

test "the times in an email are left alone" {
  play(() => {
    tab = reading_email("Reply by 5.30 PM or 6  PM. Ask the PM.")
    expect copy_of(tab) == "Reply by 5.30 PM or 6  PM. Ask the PM [Project manager]."

    tab.type("Memo", "At 3:15\u{202f}PM Fay wrote: see the PM at 9.00\u{a0}AM.")
    expect copy_of(tab)
      == "At 3:15\u{202f}PM Fay wrote: see the PM [Project manager] at 9.00\u{a0}AM."
    expect tab.texts(css(".margin h2")) == ["Spelled out 1"]
  })
}

test "an acronym beside an email address is explained and warned about" {
  play(() => {
    address = each("<hr@example.com>", "\u{a0}hr@example.com")
    tab = reading_email("Ask HR{address} now.")
    expect copy_of(tab) == "Ask HR [Human resources]{address} now."
    expect tab.texts(css(".margin .clashing li"))
      == ["HR Sales uses it for Hit rate, but here it’s Human resources."]
  })
}

test "a link's label is explained, and its own brackets aren't" {
  play(() => {
    tab = reading_email("Sign [the PO](https://example.com/Forms_(HR)).")
    expect copy_of(tab) == "Sign [the PO [Purchase order]](https://example.com/Forms_(HR))."
    expect tab.texts(css(".margin li")) == ["PO Purchase order Finance"]
  })
}

test "a link with no scheme is left alone, but dotted letters before a slash aren't one" {
  play(() => {
    tab = reading_email("See intranet.example.com/HR/forms or WWW.EXAMPLE.COM and ask HR.")
    expect copy_of(tab)
      == "See intranet.example.com/HR/forms or WWW.EXAMPLE.COM and ask HR [Human resources]."
    expect tab.texts(css(".margin h2")) == ["Different in Sales 1", "Spelled out 1"]

    tab.type("Memo", "The 2027 PM told H.R./PO staff.")
    expect copy_of(tab)
      == "The 2027 PM [Project manager] told H.R. [Human resources]/PO [Purchase order] staff."
  })
}

test "a hundred pages of times and addresses come back as they were" {
  set_time_limit(2m)
  play(() => {
    line =
      "At 3:15\u{202f}PM José <JO@example.com> wrote: see intranet.example.com/HR by 5.30  PM.\n"
    thread = line.repeat(3_000)
    expect copy_of(reading_email("{thread}HR, PM"))
      == "{thread}HR [Human resources], PM [Project manager]"
  })
}

// A line of the notes is about 20 pixels high.
const two_lines_high = 32.0

fn expect_letters_clear_of_notes(tab: BrowserTab) {
  notes = tab.bounding_boxes(css(".margin li > div"))
  for letters in tab.bounding_boxes(css(".margin li > strong")) {
    expect not notes.any(note => note.overlaps(letters))
  }

  expect not tab.overflows_horizontally(css("html, .margin li, .margin li > *"))
}

test "eight letters stay on one line in the notes" {
  play(() => {
    tab = reading(Company().ann, "EBITDARM", "Finance")
    for width in [1280, 390] {
      tab.resize(width, 800)
      expect tab.bounding_box(css(".margin .unexplained strong", text: "EBITDARM")).height
        < two_lines_high
      expect_letters_clear_of_notes(tab)
    }
  })
}

test "the widest letters fit in every kind of note" {
  play(() => {
    firm = Company()
    _ = suggested(firm.fay, "MMMMMMMM", "Monthly management meeting", firm.finance)
    _ = suggested(firm.sam, "MMMMMMMM", "Marketing mix model", firm.sales)
    _ = suggested(firm.admin, "WWW-WW/W", "Worldwide warehouse", "company")
    _ = suggested(firm.admin, "WWW-WW/W", "Weekly wages", "company")
    memo = "MMMMMMMM WWW-WW/W ЩЩЩЩЩЩЩЩ WWWWWWWW QUARTER HR {"W".repeat(16)}"
    _ = suggested(firm.sam, "W".repeat(16), "The longest that can be saved", firm.sales)
    tab = reading(firm.ann, memo, "Finance")

    // The notes are narrowest on a phone, and at 960, where they first move beside the memo.
    for width in [1280, 960, 390, 320] {
      tab.resize(width, 800)
      boxes = tab.bounding_boxes(css(".margin li > strong"))
      expect boxes.size == 9
      for i, letters in tab.texts(css(".margin li > strong")) {
        expect letters.char_count() > 8 or boxes[i].height < two_lines_high
      }

      expect_letters_clear_of_notes(tab)
    }
  })
}
