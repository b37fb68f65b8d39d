// Who may see and do what. Queries and mutations ask these functions, and don't test the caller
// themselves.
import calls
import server/backend { Tx }
import ./roles

pub fn check_admin(tx: Tx) {
  if not roles.is_admin(tx.role) { fail calls.forbidden("Only an admin can do that.") }
}
