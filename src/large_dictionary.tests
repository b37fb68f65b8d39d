// The real page, with a dictionary as large as a big company's.
import test_tabs { css }
import server/scenarios { TestClient, becomes_true }
import ../share/meanings { Wording }
import ./departments
import ./main { play }
import ./suggestions
import ./support/accounts { signed_in }
import ./support/company { company_with_po, seat }
import ./support/entries { suggestion }
import ./support/queue { tick_from_menu }
import ./support/reader { choose, copy_of, headings, memo_in, reading }
import ./support/sheets { import_sheet, previewing, sheet_of }

with scenarios, test_tabs

const team_count = 50

// Each team has its own meaning for PM, and `others_each` acronyms that no other uses. The admin
// edits each team in turn, and is returned as a reader who belongs to the last.
fn reader_in_large_company(others_each: Int) -> TestClient {
  admin = signed_in("admin")
  for team in 0..team_count {
    id = admin.send(Server.departments.add("Team {team}"))
    seat(admin, "admin", id, is_editor: true)
    _ = admin.send(suggestion("PM", "Manager of project {team}", [id]))
    for n in 0..others_each {
      wording = Wording { expansion: "Term {n} of team {team}", note: "A note. ".repeat(50) }
      _ = admin.send(Server.suggestions.add("T{team}N{n}X", wording, [id]))
    }
  }

  admin
}

// This once froze the tab for over a minute, so the time limit is part of the test.
test "a tie of fifty meanings is shown whole, however often the memo uses its letters" {
  set_time_limit(30s)
  play(() => {
    tab = reading(reader_in_large_company(0), "Ask the PM.\n".repeat(3_000), "I’m not sure")
    sides = List.filled_by(team_count, team => "Manager of project {team}")
    expect tab.texts(css(".gloss")) == ["[either {sides.join(" or ")}]"]
    expect tab.count(css(".margin .tied li p")) == team_count
    expect tab.count(css(".acronym.tied")) == 3_000
  })
}

// One scene has all of these steps, since filling the dictionary takes most of its time.
test "the page works with five thousand meanings" {
  set_time_limit(5m)
  play(() => {
    reader = reader_in_large_company(99)

    // The first meaning that was saved, and the last, which is the reader's team's.
    tab = reading(reader, "PM T49N98X", "Team 0")
    expect memo_in(tab) == "PM [Manager of project 0] T49N98X"
    expect tab.texts(css(".margin .clashing li")) == [
      "PM Team 49 uses it for Manager of project 49, but here it’s Manager of project 0.",
      "T49N98X Team 49 uses it for Term 98 of team 49, but the writer may not.",
    ]

    tab.click("Clear")
    expect tab.texts(css(".false-friend a")) == ["PM"]

    // A tenth of the dictionary, from every team.
    var memo = "", spelled_out = ""
    for team in 0..team_count {
      for n in 0..99 by 10 {
        memo.add("T{team}N{n}X\n")
        spelled_out.add("T{team}N{n}X [Term {n} of team {team}]\n")
      }
    }

    choose(tab, "I’m not sure")
    tab.paste("Memo", memo)
    expect copy_of(tab) == spelled_out and headings(tab) == ["Spelled out 500"]

    tab.type("Memo", "GL")
    _ = reader.send(suggestion("GL", "General ledger", ["company"]))
    expect becomes_true(5s, () => memo_in(tab) == "GL [General ledger]")

    tab.click("Dictionary")
    expect tab.count(css("tbody tr")) == 25
    tab.type(css("input[type=search]"), "T49N98X")
    test_tabs.wait(1s)
    expect tab.texts(css("tbody .letters, tbody .badge")) == ["T49N98X", "Team 49"]
  })
}

test "five thousand rows are imported and approved, and one more waits for the next batch" {
  set_time_limit(5m)
  play(() => {
    firm = company_with_po()
    ann = previewing(firm.ann, sheet_of(List.filled_by(5_000, n => "A{n + 1}X,Meaning {n + 1}")))
    expect ann.is_visible("Will wait (5,000)") and ann.count(css("tbody tr")) == 25
    ann.click("Import 5,000 meanings")
    ann.click("Suggestions")
    expect 0 < ann.count(css(".entry")) < 200
    _ = firm.sam.send(suggestion("TM", "Team meeting", [firm.finance]))

    // Drawing them all took eight seconds.
    fay = firm.fay.open_tab("/review")
    expect 0 < fay.count(css(".entry")) < 200
    tick_from_menu(fay, "All (5,001)")
    fay.scroll_by(css("html"), 0.0, 2_000_000.0)
    expect becomes_true(30s, () => fay.is_visible("TM Team meeting"))
    expect fay.is_checked("Tick Meaning 5000 for Finance")
    expect fay.is_disabled("Tick Team meeting for Finance")
    expect fay.is_visible("That’s as many as can be decided at once.")
    fay.click("Approve 5,000 ticked")
    expect fay.texts(css(".entry h3")) == ["TM Team meeting"]

    fay.click("Dictionary")
    expect fay.has_text(css("main"), "of 5,001")
  })
}

// A scene counts CPU time in steps, and runs out if a tab lists all 10,000, which takes the built
// server a tenth of a second. So she only opens her suggestions afterwards.
test "five thousand of her ten thousand meanings are undone" {
  set_time_limit(5m)
  play(() => {
    firm = company_with_po()
    sheets =
      ["A", "B"].map(start => sheet_of(List.filled_by(5_000, n => "{start}{n + 1}X,Meaning")))
    import_sheet(firm.ann, sheets[0], firm.finance)
    tab = previewing(firm.ann, sheets[1])
    tab.click("Import 5,000 meanings")
    tab.click("Undo import")
    expect tab.has_text(css("dialog"), "5,000 meanings will be removed.")
    tab.click("Undo it")
    expect tab.is_visible("Import undone: 5,000 meanings were removed.")
    tab.click("Suggestions")
    expect tab.texts(css(".entry h3"))[0] == "A5000X Meaning"
  })
}
