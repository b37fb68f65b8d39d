// What the server saves, and the rules that it follows. Rows are held in memory, and each change is
// synced to a log on disk before the reply is sent.
import server/members
import server/saved_state
import server/store
import ./roles { Role }

// A form shows the message that follows each `where`.
pub type UserName = Text
  where not it.is_blank() and it.char_count() <= 100, "Enter a name of up to 100 characters."

pub type DepartmentName = Text
  where not it.is_blank() and it.char_count() <= 40, "Enter a name of up to 40 characters."

pub type State {
  // By user id. Others are shown these, and not email addresses.
  pub names: store.Table<Text, UserName> = store.Table(),
  pub departments: store.Table<Text, DepartmentName> = store.Table(),  // by id
}

pub State is store.Tables

pub const database = saved_state.Database<State>.new()

// Users sign in with an email address that they've shown is theirs. Their session is in a cookie.
pub const store_options: saved_state.Options = saved_state.Options {
  members: members.Options {
    token_transport: :cookie,
    names: :confirmed_emails,
    // So that an admin who leaves can be removed by another.
    top_role: Role.admin.rank(),
  },
}

pub State is saved_state.Stored {
  keeps_members = true
  keeps_jobs = true
  staff_role = Role.admin.rank()  // The lowest rank for an export that takes `Staff`.

  // This runs after every change, and if a rule is broken, nothing is saved.
  fn rules(before: State, after: State, edit tx: saved_state.Tx) {
    State { names, departments } = after
    is_admin = roles.is_admin(tx.role)

    only_own_name = names.all_changes(before.names, (id, _, _) => id == tx.user_id)
    tx.guard_rule("only an admin can set someone else's name", is_admin or only_own_name)

    same_departments = departments.all_changes(before.departments, (_, _, _) => false)
    kept_departments =
      tx.keeps_rule("only an admin can change the departments", is_admin or same_departments)
    proved require kept_departments
  }
}
