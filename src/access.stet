// Who may see and do what. Queries and mutations ask these functions, and don't test the caller
// themselves.
import calls
import server/backend { Tx, User }
import ../share/meanings { Scope, company_wide }
import ./roles
import ./state { DepartmentName, State }

// Whoever is signed in. Only this module can make one, so no export can ask as someone else.
pub type Caller { id: Text, role: Int }

pub fn Caller.reading(user: User) -> Caller { Caller { id: user.id, role: user.role } }
pub fn Caller.writing(tx: Tx) -> Caller { Caller { id: tx.user_id, role: tx.role } }

// ## Departments

pub fn check_admin(tx: Tx) {
  if not roles.is_admin(tx.role) { fail calls.forbidden("Only an admin can do that.") }
}

pub fn department_name(db: State, id: Str) -> DepartmentName {
  db.departments.get(id) else fail calls.invalid("That department has been removed.")
}

pub fn scope_name(db: State, scope: Scope) -> Text {
  if scope is :department(id) { department_name(db, id) } else { company_wide }
}

// An editor who moved herself would leave her department's suggestions with nobody to read them.
pub fn check_may_move(db: State, tx: Tx) {
  if db.seats.get(tx.user_id)?.is_editor == true {
    fail calls.forbidden("You're your department's editor, so an admin has to move you.")
  }
}

// ## Entries

pub fn is_editor(db: State, caller: Caller, scope: Scope) -> Bool {
  db.is_editor_of(scope, caller.id, caller.role)
}
