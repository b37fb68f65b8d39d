import calls { Seen }
import tasks
import server/scenarios { TestClient, anonymous, kill, start }
import ./importing
import ./main { play }
import ./review
import ./suggestions
import ./support/company { Company, hired, seat, unseat_fay }
import ./support/entries { approve_for_finance, own, rewording, saved_by, suggested }
import ./support/old_data { play_on_old_empty_meanings, returning }
import ./support/sheets { confirmation, import_sheet, offered, sheet_with, two_rows, undo_call }

with scenarios

fn is_offered(importer: TestClient) -> Bool { importer.send(Server.undoing.offer()) is not none }

fn turn_down_for_finance(firm: Company, author: TestClient, letters: Str) {
  firm.fay.send(Server.review.turn_down(Seen.of(own(author, letters)), "No."))
}

test "a reworded meaning goes, and one that the form added stays, even in the same words" {
  play(() => {
    firm = Company()
    import_sheet(firm.ann, sheet_with(["GL", "AR", "QB"]), firm.finance)
    _ = suggested(firm.ann, "TM", "Team meeting", firm.finance)
    _ = each(firm.ann, firm.fay).send(rewording(own(firm.ann, "AR"), "Other words"))
    firm.ann.send(Server.suggestions.remove(Seen.of(own(firm.ann, "QB"))))
    _ = suggested(firm.ann, "QB", "Words for QB", firm.finance)

    expect offered(firm.ann).tally == Tally { going: 2, staying: 0 }
    expect firm.ann.send(undo_call(firm.ann)) == Tally { going: 2, staying: 0 }
    expect saved_by(firm.ann) == ["TM Finance waiting", "QB Finance waiting"]
  })
}

test "an import that saves nothing, or is refused, leaves the offer as it was" {
  play(() => {
    firm = Company()
    stale = confirmation(firm.ann, two_rows + "\nQB,Quarterly bonus", firm.finance)
    import_sheet(firm.ann, two_rows, firm.finance)
    first = offered(firm.ann)

    import_sheet(firm.ann, two_rows, firm.finance)
    expect firm.ann.send(stale) fails e and e.code == "changed_elsewhere"
    import_sheet(firm.sam, two_rows, firm.finance)
    expect offered(firm.ann) == first and not is_offered(firm.sam)
  })
}

test "an undo happens once, even across a restart, and doesn't go on to the import before" {
  play(() => {
    firm = Company()
    import_sheet(firm.ann, sheet_with(["GL"]), firm.finance)
    earlier = undo_call(firm.ann)
    import_sheet(firm.ann, sheet_with(["AR"]), firm.finance)
    expect firm.ann.send(earlier) fails e and e.message.contains("imported another sheet")

    latest = undo_call(firm.ann)
    _ = firm.ann.send(latest)
    kill()
    start([])
    expect firm.ann.send(each(earlier, latest)) fails e
      and e.message.contains("already been undone")
    expect saved_by(firm.ann) == ["GL Finance waiting"] and not is_offered(firm.ann)
  })
}

test "nobody can undo someone else's import" {
  play(() => {
    firm = Company()
    bo = hired(firm.admin, "Bo", firm.sales)
    import_sheet(bo, sheet_with(["TM"]), firm.finance)
    bos = undo_call(bo)
    for (other, letters) in [(firm.ann, "GL"), (firm.fay, "AR"), (firm.admin, "QB")] {
      expect not is_offered(other)
      expect other.send(bos) fails e and e.kind is :invalid
      import_sheet(other, sheet_with([letters]), firm.finance)
      expect other.send(bos) fails e and e.kind is :invalid
      expect saved_by(other).size == 1
    }

    expect anonymous().send(bos) fails e and e.kind is :signed_out
    expect saved_by(bo) == ["TM Finance waiting"]
    expect bo.send(bos) == Tally { going: 1, staying: 0 }
  })
}

test "an earlier release's data has no import to undo, and an undo leaves its meanings" {
  play_on_old_empty_meanings(() => {
    ann = returning("ann")
    expect ann.send(Server.undoing.offer()) is none

    import_sheet(ann, two_rows, "company")
    _ = ann.send(undo_call(ann))
    expect saved_by(ann) == ["GL Finance waiting"]
  })
}

// ## What an editor has decided

// Ann's GL is approved, AR is retired, QB is declined and TM waits.
fn company_with_decisions() -> Company {
  firm = Company()
  import_sheet(firm.ann, sheet_with(["GL", "AR", "QB", "TM"]), firm.finance)
  for letters in ["GL", "AR"] { approve_for_finance(firm, firm.ann, letters) }
  for letters in ["AR", "QB"] { turn_down_for_finance(firm, firm.ann, letters) }
  firm
}

test "a member's undo leaves what an editor has approved, even if it's since been retired" {
  play(() => {
    firm = company_with_decisions()
    expect offered(firm.ann).tally == Tally { going: 2, staying: 2 }
    expect firm.ann.send(undo_call(firm.ann)) == Tally { going: 2, staying: 2 }
    expect saved_by(firm.ann) == ["GL Finance approved Fay", "AR Finance retired Fay"]
    expect firm.ann.send(Server.suggestions.mine())[0].reason == "No."
    expect not is_offered(firm.ann)

    again = Server.importing.preview(sheet_with(["GL", "AR", "QB", "TM"]), firm.finance)
    expect firm.ann.send(again).lines.map(line => line.outcome)
      == [:already_there, :turned_down, :waiting, :waiting]
  })
}

test "an editor's approved and retired meanings go, but only while she's their editor" {
  play(() => {
    firm = Company()
    import_sheet(firm.fay, two_rows + "\nAE,Area expert,Sales", firm.finance)
    turn_down_for_finance(firm, firm.fay, "AR")
    call = undo_call(firm.fay)
    if each(false, true) {
      unseat_fay(firm)
      expect firm.fay.send(call) == Tally { going: 1, staying: 2 }
      expect saved_by(firm.fay) == ["GL Finance approved Fay", "AR Finance retired Fay"]
    } else {
      expect firm.fay.send(call) == Tally { going: 3, staying: 0 }
      expect saved_by(firm.fay).is_empty()
    }
  })
}

test "an admin's undo takes her company-wide meanings, but not one that a department approved" {
  play(() => {
    firm = Company()
    import_sheet(firm.admin, two_rows + "\nHR,Human resources,Company-wide", firm.finance)
    approve_for_finance(firm, firm.admin, "GL")
    expect firm.admin.send(undo_call(firm.admin)) == Tally { going: 2, staying: 1 }
    expect saved_by(firm.admin) == ["GL Finance approved Fay"]
  })
}

test "nothing is removed if more would go than she was told" {
  play(() => {
    firm = company_with_decisions()
    call = undo_call(firm.ann)
    seat(firm.admin, "Ann", firm.finance, is_editor: true)
    expect firm.ann.send(call) fails e and e.message.contains("more meanings would go")
    expect firm.ann.send(undo_call(firm.ann)) == Tally { going: 4, staying: 0 }
  })
}

// ## At the same time

test "a meaning that's approved as its import is undone is either approved or gone" {
  play(() => {
    firm = Company()
    import_sheet(firm.ann, two_rows, firm.finance)
    requests = [
      firm.ann.new_call(undo_call(firm.ann)),
      firm.ann.new_call(undo_call(firm.ann)),
      firm.fay.new_call(Server.review.approve(Seen.of(own(firm.ann, "GL")))),
    ]
    simulate(only: [], () => {
      worked = tasks.map_index(3, i => requests[i].send().status() == 200)
      expect worked[0] != worked[1]
      left: List<Text> = if worked[2] { ["GL Finance approved Fay"] } else { [] }
      expect saved_by(firm.ann) == left
    })
  })
}

test "a sheet that's imported as another is undone is kept, and can be undone itself" {
  play(() => {
    firm = Company()
    import_sheet(firm.ann, two_rows, firm.finance)
    requests = [
      firm.ann.new_call(undo_call(firm.ann)),
      firm.ann.new_call(confirmation(firm.ann, sheet_with(["QB"]), firm.finance)),
    ]
    simulate(only: [], () => {
      worked = tasks.map_index(2, i => requests[i].send().status() == 200)
      first: List<Text> = if worked[0] { [] } else { ["GL Finance waiting", "AR Finance waiting"] }
      expect saved_by(firm.ann) == first + ["QB Finance waiting"]
      expect offered(firm.ann).tally == Tally { going: 1, staying: 0 }
    })
  })
}
