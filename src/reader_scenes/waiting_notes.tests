// When the note on an unexplained acronym says that a suggestion is waiting.
import calls { Seen }
import test_server
import test_tabs { BrowserTab, css }
import server/scenarios { becomes_true, wait }
import ../main { play }
import ../review
import ../support/company { Company, company_with_clashes }
import ../support/entries { suggested }
import ../support/reader { choose, copy_of, memo_in, reading }

with scenarios, test_tabs

const nobody = "Nobody has explained this."
const waiting = "A suggestion is waiting for approval."

const sources: [Str] = ["Finance", "Company-wide", "Sales", "I’m not sure"]

fn notes_by_source(tab: BrowserTab) -> List<Text> {
  var notes = List<Text>()
  for source in sources {
    choose(tab, source)
    notes.append(tab.texts(css(".gap p")))
  }

  notes
}

test "a suggestion is only said to be waiting beside memos that it would apply to" {
  play(() => {
    firm = Company()
    _ = suggested(firm.ann, "GL", "Green light", firm.sales)
    tab = reading(firm.ann, "Post it to the GL.", "Finance")
    expect notes_by_source(tab) == [nobody, nobody, waiting, waiting]

    choose(tab, "Finance")
    _ = suggested(firm.ann, "GL", "Green light", "company")
    expect becomes_true(5s, () => tab.is_visible(waiting))
    expect notes_by_source(tab) == [waiting, waiting, waiting, waiting]
  })
}

test "another department's meaning is a hint, and its suggestion isn't mentioned" {
  play(() => {
    firm = Company()
    _ = suggested(firm.sam, "AE", "Account executive", firm.sales)
    _ = suggested(firm.ann, "AE", "Area expert", firm.sales)
    expect reading(firm.ann, "Ask the AE.", "Finance").texts(css(".margin .unexplained li"))
      == ["AE Only explained elsewhere: Explain Account executive Sales"]
  })
}

test "another department's meaning isn't passed off as the suggestion that's waiting" {
  play(() => {
    firm = company_with_clashes()
    _ = suggested(firm.ann, "AE", "Accrued expense", firm.finance)
    expect reading(firm.fay, "AE", "Finance").texts(css(".margin li")) == [
      "AE A suggestion is waiting for approval. Only explained elsewhere: Explain Account executive Sales",
    ]
  })
}

test "a note on a gap says each thing that's true of it, and no other" {
  play(() => {
    (firm, is_waiting, has_hint) = (Company(), each(false, true), each(false, true))
    if is_waiting { _ = suggested(firm.ann, "AE", "Accrued expense", "company") }
    if has_hint {
      _ = suggested(firm.sam, "AE", "Account executive", firm.sales)
    }

    tab = reading(firm.fay, "AE", each("Finance", "Company-wide"))
    note = tab.texts(css(".margin .unexplained li")).join("")
    expect note.contains("waiting for approval") == is_waiting
    expect note.contains("Account executive") == has_hint
    expect note.contains("Only explained elsewhere") == has_hint
    expect note.contains("Nobody has explained") == not (is_waiting or has_hint)
  })
}

test "a memo is read even if the waiting suggestions can't be fetched" {
  play(() => {
    tab = company_with_clashes().ann.open_tab("/dictionary")
    tab.set_network(:lost_request(test_server.every_time), only: "/dictionary/awaited")
    tab.click("Read")
    tab.paste("Memo", "PR GL AE")
    choose(tab, "Finance")
    expect memo_in(tab) == "PR [Purchase request] GL AE"
    expect tab.texts(css(".gap p"))
      == ["Suggestions haven’t loaded.", "Suggestions haven’t loaded. Only explained elsewhere:"]

    tab.set_network(:ok)
    expect becomes_true(1m, () => tab.is_visible("A suggestion is waiting for approval."))
  })
}

// The letters of the unexplained acronyms whose notes have this text.
fn gaps_saying(tab: BrowserTab, text: Str) -> List<Text> {
  notes = tab.texts(css(".margin .unexplained li")).filter(note => note.contains(text))
  notes.map(note => Text(note.cut(' ').0))
}

test "a suggestion with a subscript is waiting beside its digit, and not beside the bare letters" {
  play(() => {
    (firm, memo) = (Company(), "⚠\u{fe0f}SO2 and SO")
    _ = suggested(firm.ann, "SO₂", "Sulphur dioxide", firm.finance)
    tab = reading(firm.ann, memo, "Finance")
    expect copy_of(tab) == memo
    expect gaps_saying(tab, waiting) == ["SO2"] and gaps_saying(tab, nobody) == ["SO"]
  })
}

// This has no rule of its own. It approves the suggestion, and sees which acronyms that explains.
test "a suggestion is said to be waiting beside just the acronyms that approving it explains" {
  set_time_limit(2m)
  play(() => {
    firm = Company()
    (scope_id, editor) =
      each((firm.finance, firm.fay), (firm.sales, firm.sam), ("company", firm.admin))
    _ = suggested(firm.sam, "HR/IT", "Back office", firm.sales)
    entry = suggested(
      firm.ann,
      each("G.L.", "FY", "FY27", "PO17", "MSc", "CI/CD", "HR"),
      "Words",
      scope_id,
    )
    tab = reading(firm.ann, "GLs FY27 PO17 PO18 MScs CI/CD HR/IT", "Finance")
    var before = List<(List<Text>, List<Text>)>()
    for source in sources {
      choose(tab, source)
      before.push((gaps_saying(tab, "Explain"), gaps_saying(tab, waiting)))
    }

    editor.send(Server.review.approve(Seen.of(entry)))
    wait(5s)
    for i, (gaps, awaited) in before {
      choose(tab, sources[i])

      // Another department's CI/CD also takes CI off the list, but it explains nothing.
      (is_used, gaps_left) = (memo_in(tab).contains("Words"), gaps_saying(tab, "Explain"))
      expect awaited == gaps.filter(gap => is_used and not gaps_left.has(gap))
    }
  })
}

// The memo is scanned once more for all its notes, and not once for each.
test "a thousand unexplained acronyms each get their note" {
  set_time_limit(1m)
  play(() => {
    firm = Company()
    _ = suggested(firm.ann, "A999X/IT", "Words", firm.finance)
    tab = reading(firm.ann, List.filled_by(1_000, n => "A{n}X").join(" ") + "/IT", "Finance")
    expect gaps_saying(tab, waiting) == ["A999X", "IT"] and gaps_saying(tab, nobody).size == 999
  })
}
