// A small company for scenes to start from.
import calls { Edit, ExportCall }
import server/scenarios { TestClient }
import ../share/meanings { Wording }
import ./account { signed_in }
import ./departments
import ./listing { Listed, Shown }
import ./people { Placement, invited }
import ./suggestions

// Fay edits Finance and Sam edits Sales, where Ann works. `finance` and `sales` are ids.
pub data Company {
  finance: Text,
  sales: Text,
  admin: TestClient,
  fay: TestClient,
  sam: TestClient,
  ann: TestClient,
}

pub fn Company.new() -> Company {
  admin = signed_in("admin")
  finance = admin.send(Server.departments.add("Finance"))
  sales = admin.send(Server.departments.add("Sales"))
  fay = hired(admin, "Fay", finance, is_editor: true)
  sam = hired(admin, "Sam", sales, is_editor: true)
  ann = hired(admin, "Ann", sales)
  Company { finance, sales, admin, fay, sam, ann }
}

pub fn hired(
  admin: TestClient,
  name: Str,
  department_id: Str,
  is_editor: Bool = false,
) -> TestClient {
  (client, id) = invited(name)
  nowhere = Placement { department_id: none, is_editor: false }
  _ = admin.send(Server.people.place(id, Edit.of(nowhere, Placement { department_id, is_editor })))
  client
}

pub fn suggestion(letters: Str, expansion: Str, scope_ids: List<Text>) -> ExportCall<List<Text>> {
  Server.suggestions.add(letters, Wording { expansion }, scope_ids)
}

// It's approved at once if its author is the scope's editor.
pub fn suggested(author: TestClient, letters: Str, expansion: Str, scope_id: Str) -> Shown {
  _ = author.send(suggestion(letters, expansion, [scope_id]))
  newest(author).entry
}

pub fn newest(author: TestClient) -> Listed { copy author.send(Server.suggestions.mine())[0] }
