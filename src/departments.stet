// The company's departments, which everyone can see and an admin keeps.
import calls { Edit, Seen }
import unicode
import server/backend { Tx, User }
import ../share/meanings { company_wide }
import ./access
import ./account
import ./state { State }

pub type DepartmentName = state.DepartmentName

pub data Department { key id: Text, name: DepartmentName }

pub data Summary {
  department: Department,
  editors: List<Text>,
  people: Int,
  approved: Int,
  waiting: Int,
  is_in_use: Bool,
}

export query list(_: User, db: State) -> List<Department> { by_name(db) }

export query summaries(_: User, db: State) -> List<Summary> {
  by_name(db).map(department => summarize(db, department))
}

fn by_name(db: State) -> List<Department> {
  departments = db.departments.all().map(row => Department { id: row.key(), name: row.value() })
  departments.sorted_by(department => unicode.name_key(department.name))
}

fn summarize(db: State, department: Department) -> Summary {
  id = department.id
  people = db.seats.all_with_key(it => it.department, id).to_list()
  editors = people.filter(((_, seat)) => seat.is_editor)
  Summary {
    department,
    editors: editors.map(((user_id, _)) => account.name_of(db, user_id)).sorted(),
    people: people.size,
    approved: db.entries.count_by(it => it.approved_in, id),
    waiting: db.entries.count_by(it => it.waiting_in, id),
    is_in_use: db.is_in_use(id),
  }
}

export mutation add(edit db: State, edit tx: Tx, name: DepartmentName) -> Text {
  access.check_admin(tx)
  id = tx.new_id()
  check_name_is_free(db, id, name)
  db.departments.insert(id, name.trim())
  id
}

export mutation rename(
  edit db: State,
  edit tx: Tx,
  id: Text,
  name: Edit<DepartmentName>,
) -> DepartmentName {
  access.check_admin(tx)
  new_name = Text(name.over(access.department_name(db, id)).trim())
  check_name_is_free(db, id, new_name)
  db.departments.put(id, new_name)
  new_name
}

export mutation remove(edit db: State, edit tx: Tx, seen: Seen<Department>) {
  access.check_admin(tx)
  id = seen.value.id
  seen.check_unchanged(Department { id, name: access.department_name(db, id) })
  if db.is_in_use(id) {
    fail calls.invalid("A department that has people or meanings can't be removed.")
  }

  db.departments.remove(id)
}

fn check_name_is_free(db: State, id: Str, name: Str) {
  if unicode.name_key(name) == unicode.name_key(company_wide) {
    fail calls.invalid("That name is kept for the whole company's meanings.", field: "name")
  }

  for row in db.departments.all() {
    if row.key() != id and unicode.name_key(row.value()) == unicode.name_key(name) {
      fail calls.invalid("There's already a department called {row.value()}.", field: "name")
    }
  }
}
