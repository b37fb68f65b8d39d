// A small company for scenes to start from.
import calls { Edit }
import server/scenarios { TestClient }
import ../departments
import ../people { Placement }
import ./accounts { id_of, invited, signed_in }
import ./entries { suggested }

// Fay edits Finance and Sam edits Sales, where Ann works. `finance` and `sales` are ids.
pub data Company {
  finance: Text,
  sales: Text,
  admin: TestClient,
  fay: TestClient,
  sam: TestClient,
  ann: TestClient,
}

pub fn Company.new() -> Company {
  admin = signed_in("admin")
  finance = admin.send(Server.departments.add("Finance"))
  sales = admin.send(Server.departments.add("Sales"))
  fay = hired(admin, "Fay", finance, is_editor: true)
  sam = hired(admin, "Sam", sales, is_editor: true)
  ann = hired(admin, "Ann", sales)
  Company { finance, sales, admin, fay, sam, ann }
}

pub fn hired(
  admin: TestClient,
  name: Str,
  department_id: Str,
  is_editor: Bool = false,
) -> TestClient {
  (client, id) = invited(name)
  nowhere = Placement { department_id: none, is_editor: false }
  _ = admin.send(Server.people.place(id, Edit.of(nowhere, Placement { department_id, is_editor })))
  client
}

pub fn unseat_fay(firm: Company) {
  was = Placement { department_id: firm.finance, is_editor: true }
  change = Edit.of(was, Placement { ..was, is_editor: false })
  _ = firm.admin.send(Server.people.place(id_of(firm.admin, "Fay"), change))
}

// Finance has PO approved.
pub fn company_with_po() -> Company {
  firm = Company()
  _ = suggested(firm.fay, "PO", "Purchase order", firm.finance)
  firm
}
