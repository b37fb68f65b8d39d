// Who may see and do what. Queries and mutations ask these functions, and don't test the caller
// themselves.
import calls
import server/backend { Tx }
import ./roles
import ./state { DepartmentName, State }

pub fn check_admin(tx: Tx) {
  if not roles.is_admin(tx.role) { fail calls.forbidden("Only an admin can do that.") }
}

pub fn department_name(db: State, id: Str) -> DepartmentName {
  db.departments.get(id) else fail calls.invalid("That department has been removed.")
}

// An editor who moved herself would leave her department's suggestions with nobody to read them.
pub fn check_may_move(db: State, tx: Tx) {
  if db.seats.get(tx.user_id)?.is_editor == true {
    fail calls.forbidden("You're your department's editor, so an admin has to move you.")
  }
}
