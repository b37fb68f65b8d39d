// Which meaning each acronym gets.
import calls { Seen }
import test_tabs { css }
import server/scenarios { becomes_true }
import ../../share/meanings { Wording }
import ../main { play }
import ../review
import ../suggestions
import ../support/company { Company, company_with_clashes }
import ../support/entries { newest, suggested }
import ../support/reader { choose, copy_of, headings, memo_in, reading }

with scenarios, test_tabs

test "a memo is explained by where it came from, and can be copied" {
  play(() => {
    tab = reading(company_with_clashes().ann, "Send HR the PR.\nEach PR needs an AR.", "Finance")
    expect memo_in(tab)
      == "Send HR [Human resources] the PR [Purchase request]. Each PR needs an AR [either Accounts receivable or Annual report]."
    expect tab.attribute(css(".acronym:not(.first)"), "data-tip") == "Purchase request"

    choose(tab, "Sales")
    tab.click("Copy")
    expect tab.copied() == "Send HR [Hit rate] the PR [Public relations].\nEach PR needs an AR."
  })
}

test "nothing is spelled out until the reader says where the memo came from" {
  play(() => {
    tab = reading(company_with_clashes().ann, "PR", "Finance")
    tab.click("Clear")
    tab.paste("Memo", "HR")
    expect memo_in(tab) == "" and tab.has_text(css(".empty"), "Now choose where it came from")
    choose(tab, "I’m not sure")
    expect memo_in(tab) == "HR [either Human resources or Hit rate]"
  })
}

test "a company-wide memo gets no department's meaning, not even the reader's" {
  play(() => {
    tab = reading(company_with_clashes().ann, "PR, HR, AE", "Company-wide")
    expect memo_in(tab) == "PR [Public relations], HR [Human resources], AE"
    expect tab.texts(css(".margin .clashing strong")) == ["HR", "AE"]
    expect tab.texts(css(".margin .unexplained strong")) == ["AE"]
  })
}

test "an open memo uses a meaning from when it's approved until it's retired" {
  play(() => {
    firm = company_with_clashes()
    tab = reading(firm.ann, "GL", "Finance")
    expect memo_in(tab) == "GL"
    firm.fay.send(Server.review.approve(Seen.of(newest(firm.ann).entry)))
    expect becomes_true(5s, () => memo_in(tab) == "GL [General ledger]")
    firm.fay.send(Server.review.turn_down(Seen.of(newest(firm.ann).entry), "Replaced."))
    expect becomes_true(5s, () => memo_in(tab) == "GL")
  })
}

test "a meaning that two departments share is shown once, with its note" {
  play(() => {
    firm = Company()
    wording = Wording { expansion: "Financial year", note: "April to March." }
    _ = firm.fay.send(Server.suggestions.add("FY", wording, [firm.finance]))
    _ = firm.sam.send(Server.suggestions.add("FY", wording, [firm.sales]))
    tab = reading(firm.ann, "FY27", "I’m not sure")
    expect tab.texts(css(".margin li")) == ["FY Financial year Finance Sales April to March."]
  })
}

test "a shared meaning is one side of a tie, in its first wording, with each who uses it" {
  play(() => {
    firm = Company()
    _ = suggested(firm.fay, "POS", "Point of sale", firm.finance)
    _ = suggested(firm.sam, "POS", "point-of-sale", firm.sales)
    _ = suggested(firm.admin, "POS", "Position", "company")
    tab = reading(firm.ann, "The POS", "I’m not sure")
    expect copy_of(tab) == "The POS [either Point of sale or Position]"
    expect headings(tab) == ["Could mean either 1"]
    expect tab.texts(css(".margin .tied p"))
      == ["Point of sale Finance Sales", "Position Company-wide"]
  })
}

test "the longest letters and words, in the widest characters, are saved and spelled out" {
  play(() => {
    (firm, letters, words) = (Company(), "𐐀".repeat(16), "𐐀".repeat(120))
    _ = suggested(firm.fay, letters, words, firm.finance)
    expect memo_in(reading(firm.ann, letters, "Finance")) == "{letters} [{words}]"
  })
}

test "a memo of a hundred pages is explained to its end" {
  set_time_limit(2m)
  play(() => {
    line =
      "Please send the café’s figures for this quarter to HR before anyone signs the contract.\n"
    tab = reading(company_with_clashes().ann, "{line.repeat(3_000)}PR", "Finance")
    expect tab.texts(css(".gloss")) == ["[Human resources]", "[Purchase request]"]
  })
}
