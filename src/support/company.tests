// A small company for scenes to start from.
import calls { Edit }
import server/scenarios { TestClient }
import ../departments
import ../people { Placement }
import ./accounts { invited_by, person_named, signed_in }
import ./entries { suggested }

// Fay edits Finance and Sam edits Sales, where Ann works. `finance` and `sales` are ids.
pub data Company {
  finance: Text,
  sales: Text,
  admin: TestClient,
  fay: TestClient,
  sam: TestClient,
  ann: TestClient,
}

pub fn Company.new() -> Company {
  admin = signed_in("admin")
  finance = admin.send(Server.departments.add("Finance"))
  sales = admin.send(Server.departments.add("Sales"))
  fay = hired(admin, "Fay", finance, is_editor: true)
  sam = hired(admin, "Sam", sales, is_editor: true)
  ann = hired(admin, "Ann", sales)
  Company { finance, sales, admin, fay, sam, ann }
}

pub fn hired(
  admin: TestClient,
  name: Str,
  department_id: Str,
  is_editor: Bool = false,
) -> TestClient {
  client = invited_by(admin, name)
  seat(admin, name, department_id, is_editor: is_editor)
  client
}

// Puts someone in a department, wherever they were before.
pub fn seat(admin: TestClient, name: Str, department_id: Str, is_editor: Bool = false) {
  person = person_named(admin, name)
  change = Edit.of(person.placement, Placement { department_id, is_editor })
  _ = admin.send(Server.people.place(person.id, change))
}

pub fn unseat_fay(firm: Company) { seat(firm.admin, "Fay", firm.finance, is_editor: false) }

// Finance has PO approved.
pub fn company_with_po() -> Company {
  firm = Company()
  _ = suggested(firm.fay, "PO", "Purchase order", firm.finance)
  firm
}

// Finance and Sales disagree on PR and HR, and only Sales has AE. Finance has a tie for AR, and
// Ann's GL is waiting there.
pub fn company_with_clashes() -> Company {
  firm = Company()
  _ = suggested(firm.admin, "PR", "Public relations", "company")
  _ = suggested(firm.admin, "HR", "Human resources", "company")
  _ = suggested(firm.fay, "PR", "Purchase request", firm.finance)
  _ = suggested(firm.fay, "AR", "Accounts receivable", firm.finance)
  _ = suggested(firm.fay, "AR", "Annual report", firm.finance)
  _ = suggested(firm.sam, "HR", "Hit rate", firm.sales)
  _ = suggested(firm.sam, "AE", "Account executive", firm.sales)
  _ = suggested(firm.ann, "GL", "General ledger", firm.finance)
  firm
}

// Its letters can be mistaken for part of a formula, a time, a link or a shouted word.
pub fn company_with_lookalikes() -> Company {
  firm = Company()
  for (letters, expansion) in [
    ("PO", "Purchase order"),
    ("CO", "Change order"),
    ("CO2", "Carbon dioxide"),
    ("SO", "Sales order"),
    ("DON", "Director of nursing"),
  ] {
    _ = suggested(firm.fay, letters, expansion, firm.finance)
  }

  _ = suggested(firm.sam, "PO", "Product owner", firm.sales)
  _ = suggested(firm.sam, "CO", "Commercial officer", firm.sales)
  _ = suggested(firm.admin, "HR", "Human resources", "company")
  _ = suggested(firm.admin, "PM", "Project manager", "company")
  firm
}
