import calls { Seen }
import server/scenarios { TestClient, anonymous }
import ./company { Company, hired, suggested }
import ./departments { Department }
import ./main { play }
import ./review

with scenarios

// Finance has PO approved.
pub fn company_with_po() -> Company {
  firm = Company()
  _ = suggested(firm.fay, "PO", "Purchase order", firm.finance)
  firm
}

// Has a row of every kind but one that was turned down.
pub const mixed_sheet = """
  Department|Letters|Meaning|Owner
  Finance|GL|General ledger|Fay
  |P.O.|purchase-order|
  |||
  sales|AE|Account executive|
  Company-wide|HR|Human resources|
  Finance|GLs|general ledger|
  Legal|NDA|Non-disclosure agreement|
  Finance|Capex|Capital expenditure|
  Finance|AR|???|
  Finance|PO|Postal order|
  """.replace("|", "\t")

pub fn sheet_of(rows: [Text]) -> Text { "Letters,Meaning,Department,Note\n{rows.join("\n")}" }

// Each row's number, and its problem or its outcome.
fn outcomes(importer: TestClient, text: Str, scope_id: Str) -> List<Text> {
  importer.send(Server.importing.preview(text, scope_id)).lines.map(line => {
    "{line.row.number} {line.problem?.name else line.outcome.name}{if line.is_tie { " tie" } else { "" }}"
  })
}

test "each row gets the first outcome that fits, for whoever is importing" {
  play(() => {
    firm = company_with_po()
    problems: List<Text> = ["8 no_such_department", "9 not_an_acronym", "10 empty_meaning"]
    expect firm.fay.send(Server.importing.preview(mixed_sheet, firm.finance)).ignored == ["Owner"]
    expect outcomes(firm.fay, mixed_sheet, firm.finance)
      == ["2 approved", "3 already_there", "5 waiting", "6 waiting", "7 already_there"]
        + problems
        + ["11 approved tie"]
    expect outcomes(firm.admin, mixed_sheet, firm.finance)
      == ["2 waiting", "3 already_there", "5 waiting", "6 approved", "7 already_there"]
        + problems
        + ["11 waiting"]
    expect anonymous().send(Server.importing.preview(mixed_sheet, firm.finance)) fails e
      and e.kind is :signed_out
  })
}

test "a row is a problem just where the form would refuse it" {
  play(() => {
    firm = Company()
    text = sheet_of([
      "AA,{"é".repeat(120)},,{"é".repeat(400)}",
      "BB,{"é".repeat(121)}",
      "CC,Fine,,{"é".repeat(401)}",
      "DD",
      ",No letters",
      "{"E".repeat(17)},Too many letters",
      "FF,Fine,,,more",
      "CC,Fine",
    ])
    expect outcomes(firm.ann, text, firm.finance) == [
      "2 waiting", "3 long_meaning", "4 long_note", "5 no_meaning", "6 not_an_acronym",
      "7 not_an_acronym", "8 extra_text", "9 waiting",
    ]
  })
}

test "a department is found by its name in any case, and one that has gone is a problem" {
  play(() => {
    firm = Company()
    gone = firm.admin.send(Server.departments.add("Legal"))
    firm.admin.send(Server.departments.remove(Seen.of(Department { id: gone, name: "Legal" })))
    text = sheet_of([
      "AA,A,FINANCE",
      "AA,A,company-WIDE",
      "AA,A,company",
      `AA,A,"Finance, Sales"`,
      "AA,A",
    ])
    lines = firm.ann.send(Server.importing.preview(text, gone)).lines
    expect lines.map(line => line.scope?.id() else "") == [firm.finance, "company", "", "", ""]
    expect lines.map(line => line.outcome) == [:waiting, :waiting, :problem, :problem, :problem]
  })
}

test "a tie is with the same department's approved meanings, saved or in the sheet" {
  play(() => {
    firm = company_with_po()
    _ = suggested(firm.admin, "HR", "Human resources", "company")
    _ = suggested(firm.ann, "GL", "Good luck", firm.finance)
    text = sheet_of([
      "AR,Annual report", "HR,Hourly rate", "GL,General ledger", "A.R.,Accounts receivable",
      "TM,Team", "TM,Trademark,Sales", "TM,team,,Another note", "POs,Postal order",
    ])
    expect outcomes(firm.fay, text, firm.finance) == [
      "2 approved tie", "3 approved", "4 approved", "5 approved tie",
      "6 approved", "7 waiting", "8 already_there", "9 approved tie",
    ]
  })
}

test "what was turned down counts only where the importer may see it" {
  play(() => {
    firm = Company()
    bo = hired(firm.admin, "Bo", firm.sales)
    for entry in [
      suggested(firm.fay, "TM", "Team meeting", firm.finance),
      suggested(bo, "QB", "Quarterly bonus", firm.finance),
    ] {
      firm.fay.send(Server.review.turn_down(Seen.of(entry), "No."))
    }

    text = sheet_of([
      "TM,Team meeting",
      "QB,Quarterly bonus",
      "QB,quarterly bonus",
      "TM,Team meeting,Sales",
    ])
    expect outcomes(each(firm.fay, bo), text, firm.finance)
      == ["2 turned_down", "3 turned_down", "4 turned_down", "5 waiting"]
    expect outcomes(each(firm.ann, firm.admin), text, firm.finance)
      == ["2 turned_down", "3 waiting", "4 already_there", "5 waiting"]

    _ = suggested(bo, "TM", "Team meeting", firm.finance)
    expect outcomes(firm.fay, text, firm.finance)[0] == "2 already_there"
  })
}
