// Joining, signing in, and a user's own account.
import calls
import server/backend { Password, Session, Tx, User }
import ./access
import ./account_mail
import ./joining
import ./roles { Role }
import ./state { database, Seat, State }

pub type UserName = state.UserName

pub fn name_of(db: State, user_id: Str) -> Text { db.names.get(user_id) else "" }

pub data Me { name: Text, department_id: Text?, is_editor: Bool, is_admin: Bool }

export query me(user: User, db: State) -> Me {
  seat = db.seats.get(user.id)
  Me {
    name: name_of(db, user.id),
    department_id: seat?.department_id,
    is_editor: seat?.is_editor == true,
    is_admin: roles.is_admin(user.role),
  }
}

export mutation choose_department(edit db: State, edit tx: Tx, department_id: Text) {
  access.check_may_move(db, tx)
  _ = access.department_name(db, department_id)
  db.seats.put(tx.user_id, Seat { department_id, is_editor: false })
}

// The page calls this twice: the first call mails a code, and the second brings it. Without that, a
// stranger could claim an address at the company's domain.
export mutation join(
  edit session: Session,
  name: UserName,
  email: Text,
  password: Password,
  code: Text?,
) by anyone {
  safe to repeat

  joining.check_may_join(email)
  account_mail.check_can_send()
  backend.sign_up_with_code(edit session, email, password, code, database, (draft, user) => {
    draft.state.names.insert(user.id, name)
  })
}

export mutation sign_in(edit session: Session, email: Text, password: Password) by anyone {
  safe to repeat

  backend.sign_in(edit session, email, password, database)
}

export mutation change_password(
  edit session: Session,
  user: User,
  old_password: Password,
  new_password: Password,
) {
  backend.change_password(edit session, user, old_password, new_password, database, (_, _) => {})
}
