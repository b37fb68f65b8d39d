import calls { Edit }
import tasks
import server/scenarios { TestClient, anonymous }
import ./departments { Department }
import ./main { play }
import ./review
import ./support/company { Company, company_with_po, hired, unseat_fay }
import ./support/entries { saved_by, suggested }
import ./support/sheets { confirmation, import_sheet, mixed_sheet, sheet_of, two_rows }

with scenarios

// Each row's number, and its problem or its outcome.
fn outcomes(importer: TestClient, text: Str, scope_id: Str) -> List<Text> {
  importer.send(Server.importing.preview(text, scope_id)).lines.map(line => {
    "{line.row.number} {line.problem?.name else line.outcome.name}{if line.is_tie { " tie" } else { "" }}"
  })
}

test "each row gets the first outcome that fits, for whoever is importing" {
  play(() => {
    firm = company_with_po()
    problems: List<Text> = ["8 no_such_department", "9 not_an_acronym", "10 empty_meaning"]
    expect firm.fay.send(Server.importing.preview(mixed_sheet, firm.finance)).ignored == ["Owner"]
    expect outcomes(firm.fay, mixed_sheet, firm.finance)
      == ["2 approved", "3 already_there", "5 waiting", "6 waiting", "7 already_there"]
        + problems
        + ["11 approved tie"]
    expect outcomes(firm.admin, mixed_sheet, firm.finance)
      == ["2 waiting", "3 already_there", "5 waiting", "6 approved", "7 already_there"]
        + problems
        + ["11 waiting"]
    expect anonymous().send(Server.importing.preview(mixed_sheet, firm.finance)) fails e
      and e.kind is :signed_out
  })
}

test "a row is a problem just where the form would refuse it" {
  play(() => {
    firm = Company()
    text = sheet_of([
      "AA,{"é".repeat(120)},,{"é".repeat(400)}",
      "BB,{"é".repeat(121)}",
      "CC,Fine,,{"é".repeat(401)}",
      "DD",
      ",No letters",
      "{"E".repeat(17)},Too many letters",
      "FF,Fine,,,more",
      "CC,Fine",
    ])
    expect outcomes(firm.ann, text, firm.finance) == [
      "2 waiting", "3 long_meaning", "4 long_note", "5 no_meaning", "6 not_an_acronym",
      "7 not_an_acronym", "8 extra_text", "9 waiting",
    ]
  })
}

test "a department is found by its name in any case, and one that has gone is a problem" {
  play(() => {
    firm = Company()
    gone = firm.admin.send(Server.departments.add("Legal"))
    firm.admin.send(Server.departments.remove(Seen.of(Department { id: gone, name: "Legal" })))
    text = sheet_of([
      "AA,A,FINANCE",
      "AA,A,company-WIDE",
      "AA,A,company",
      `AA,A,"Finance, Sales"`,
      "AA,A",
    ])
    lines = firm.ann.send(Server.importing.preview(text, gone)).lines
    expect lines.map(line => line.scope?.id() else "") == [firm.finance, "company", "", "", ""]
    expect lines.map(line => line.outcome) == [:waiting, :waiting, :problem, :problem, :problem]
  })
}

test "a tie is with the same department's approved meanings, saved or in the sheet" {
  play(() => {
    firm = company_with_po()
    _ = suggested(firm.admin, "HR", "Human resources", "company")
    _ = suggested(firm.ann, "GL", "Good luck", firm.finance)
    text = sheet_of([
      "AR,Annual report", "HR,Hourly rate", "GL,General ledger", "A.R.,Accounts receivable",
      "TM,Team", "TM,Trademark,Sales", "TM,team,,Another note", "POs,Postal order",
    ])
    expect outcomes(firm.fay, text, firm.finance) == [
      "2 approved tie", "3 approved", "4 approved", "5 approved tie",
      "6 approved", "7 waiting", "8 already_there", "9 approved tie",
    ]
  })
}

test "what was turned down counts only where the importer may see it" {
  play(() => {
    firm = Company()
    bo = hired(firm.admin, "Bo", firm.sales)
    for entry in [
      suggested(firm.fay, "TM", "Team meeting", firm.finance),
      suggested(bo, "QB", "Quarterly bonus", firm.finance),
    ] {
      firm.fay.send(Server.review.turn_down(Seen.of(entry), "No."))
    }

    text = sheet_of([
      "TM,Team meeting",
      "QB,Quarterly bonus",
      "QB,quarterly bonus",
      "TM,Team meeting,Sales",
    ])
    expect outcomes(each(firm.fay, bo), text, firm.finance)
      == ["2 turned_down", "3 turned_down", "4 turned_down", "5 waiting"]
    expect outcomes(each(firm.ann, firm.admin), text, firm.finance)
      == ["2 turned_down", "3 waiting", "4 already_there", "5 waiting"]

    _ = suggested(bo, "TM", "Team meeting", firm.finance)
    expect outcomes(firm.fay, text, firm.finance)[0] == "2 already_there"
  })
}

// ## Confirming

test "confirming saves ordinary meanings in the importer's name, and only once" {
  play(() => {
    firm = company_with_po()
    call = confirmation(firm.fay, mixed_sheet, firm.finance)
    expect saved_by(firm.fay) == ["PO Finance approved Fay"]

    firm.fay.send(call)
    expect firm.fay.send(call) fails e and e.code == "changed_elsewhere"
    import_sheet(firm.fay, mixed_sheet, firm.finance)
    expect saved_by(firm.fay) == [
      "PO Finance approved Fay",
      "GL Finance approved Fay",
      "AE Sales waiting",
      "HR Company-wide waiting",
      "PO Finance approved Fay",
    ]
  })
}

fn rename(firm: Company, id: Str, was: Str, name: Str) {
  _ = firm.admin.send(Server.departments.rename(id, Edit.of(was, name)))
}

test "nothing is saved if a row's outcome, its tie or its department has changed" {
  play(() => {
    firm = Company()
    legal = firm.admin.send(Server.departments.add("Legal"))
    call = confirmation(firm.fay, two_rows + "\nAE,Area expert,Sales", firm.finance)
    match each("unseated", "suggested", "declined", "tied", "renamed") {
      "unseated" => unseat_fay(firm)
      "suggested" => _ = suggested(firm.ann, "GL", "General ledger", firm.finance)
      "declined" => {
        entry = suggested(firm.ann, "AR", "Annual report", firm.finance)
        firm.fay.send(Server.review.turn_down(Seen.of(entry), "No."))
      }
      "tied" => {
        entry = suggested(firm.ann, "GL", "Good luck", firm.finance)
        firm.fay.send(Server.review.approve(Seen.of(entry)))
      }
      else => {
        rename(firm, firm.sales, "Sales", "Selling")
        rename(firm, legal, "Legal", "Sales")
      }
    }

    expect firm.fay.send(call) fails e and e.code == "changed_elsewhere"
    expect saved_by(firm.fay).is_empty()
  })
}

test "a change that alters no outcome doesn't stop an import" {
  play(() => {
    firm = Company()
    waiting = suggested(firm.ann, "GL", "General ledger", firm.finance)
    call = confirmation(firm.fay, two_rows, firm.finance)
    firm.fay.send(Server.review.approve(Seen.of(waiting)))
    _ = suggested(firm.ann, "AR", "Accounts receivable", firm.finance)
    rename(firm, firm.finance, "Finance", "Accounts")
    firm.fay.send(call)
    expect saved_by(firm.fay) == ["AR Accounts approved Fay"]
  })
}

test "a forged preview saves nothing" {
  play(() => {
    firm = Company()
    line = copy firm.ann.send(Server.importing.preview(two_rows, firm.finance)).lines[0]
    call = Server.importing.confirm(
      Seen.of(
        each(
          [Line { ..line, outcome: :approved }].list(),
          [Line { ..line, scope: :company }].list(),
          [Line { ..line, row: sheet.Row { ..line.row, meaning: "-" } }].list(),
          [line, line].list(),
        )
      ),
      firm.finance,
    )
    expect firm.ann.send(call) fails e and e.code == "changed_elsewhere"

    // With a space, the same letters would get past the check for duplicates.
    fair = confirmation(firm.ann, two_rows, firm.finance)
    expect firm.ann.post(fair.path, fair.body.replace(`"GL"`, `" GL"`)).status() == 400

    repeats = List.filled(5_000, Line { ..line, outcome: :already_there })
    expect firm.ann.send(Server.importing.confirm(Seen.of([line] + repeats), firm.finance)) fails e
      and e.message.contains("at most 5,000 rows")
    expect saved_by(firm.ann).is_empty()
  })
}

test "when two people confirm the same sheet at once, one of them saves all of it" {
  play(() => {
    firm = Company()
    importers = [firm.fay, firm.ann]
    confirmations = importers.map(it => confirmation(it, two_rows, firm.finance))
    simulate(only: [], () => {
      worked = tasks.map_index(2, i => importers[i].post_call(confirmations[i]).status() == 200)
      expect worked[0] != worked[1]
      expect importers.map(it => saved_by(it).size) == worked.map(it => if it { 2 } else { 0 })
    })
  })
}
