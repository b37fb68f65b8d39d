// The company's departments, which everyone can see and an admin keeps.
import calls
import unicode
import server/backend { Tx, User }
import ./access
import ./state { State }

pub type DepartmentName = state.DepartmentName

pub data Department { key id: Text, name: DepartmentName }

export query list(_: User, db: State) -> List<Department> {
  departments = db.departments.all().map(row => Department { id: row.key(), name: row.value() })
  departments.sorted_by(department => unicode.name_key(department.name))
}

export mutation add(edit db: State, edit tx: Tx, name: DepartmentName) -> Text {
  access.check_admin(tx)
  id = tx.new_id()
  check_name_is_free(db, id, name)
  db.departments.insert(id, name.trim())
  id
}

fn check_name_is_free(db: State, id: Str, name: Str) {
  for row in db.departments.all() {
    if row.key() != id and unicode.name_key(row.value()) == unicode.name_key(name) {
      fail calls.invalid("There's already a department called {row.value()}.", field: "name")
    }
  }
}
