// What admins do to other people's accounts. They can demote or disable each other, but not
// themselves, so an admin is always left.
//
// Nothing here sets a password or an address, since whoever can do that can sign in as anyone, and
// read what's private to them. People choose their own passwords, by a link that's mailed to them.
import calls { Edit, Seen }
import fields
import server/backend { After, Staff, Tx }
import server/members
import server/password_reset
import ./access
import ./account
import ./account { UserName }
import ./account_mail
import ./roles
import ./roles { Role }
import ./state { database, Seat, State }

// If the role went to whoever joined first, a stranger could take over a new server. If no admin
// can sign in, a new ADMIN_EMAIL adds another, who can then disable the old ones.
pub fn add_first_admin() {
  members.add_admin_from_env_with(
    "ADMIN_EMAIL",
    "ADMIN_PASSWORD",
    database,
    Role.admin.rank(),
    (draft, admin) => { draft.state.names.insert(admin.id, "Admin") },
  )
}

pub data Placement { department_id: Text?, is_editor: Bool }

fn placement_of(db: State, user_id: Str) -> Placement {
  seat = db.seats.get(user_id)
  Placement { department_id: seat?.department_id, is_editor: seat?.is_editor == true }
}

pub data Person {
  key id: Text,
  name: Text,
  email: Text,
  role: Role,
  placement: Placement,
  department: Text,
  waiting: Int,  // A suggestion counts once for each of its departments.
  is_invited: Bool,
  is_disabled: Bool,
  is_me: Bool,
}

pub Person is fields.Fields

export query list(admin: Staff) -> List<Person> {
  database.members().list().items.map(member => {
    placement = placement_of(database.state(), member.id)
    Person {
      id: member.id,
      name: account.name_of(database.state(), member.id),
      email: member.name,
      role: if roles.is_admin(member.role) { :admin } else { :member },
      placement,
      department: database.state().departments.get(placement.department_id else "") else "None yet",
      waiting: database.state().entries.count_by(it => it.waiting_from, member.id),
      is_invited: member.invited,
      is_disabled: member.disabled,
      is_me: member.id == admin.id,
    }
  })
}

export mutation place(edit db: State, edit tx: Tx, id: Text, change: Edit<Placement>) -> Placement {
  access.check_admin(tx)
  if not db.names.has(id) { fail calls.not_found("That account has been removed.") }

  placement = change.over(placement_of(db, id))
  if placement.is_editor and tx.members.get(id)?.disabled == true {
    fail calls.invalid("A disabled account can't be an editor.")
  }

  if placement.department_id is some(department_id) {
    _ = access.department_name(db, department_id)
    db.seats.put(id, Seat { department_id, is_editor: placement.is_editor })
  } else if placement.is_editor {
    fail calls.invalid("An editor has to belong to a department.")
  } else {
    db.seats.remove(id)
  }

  placement
}

// Adds a member, and mails them a link. Until they've used it, inviting them again sends a new one.
// Checking the mail settings needs a port, which a transaction can't use. So this returns `After`,
// and Invitation's `save` is the transaction.
export mutation invite(_: Staff, name: UserName, email: Text, role: Role) -> After<Invitation, ()> {
  account_mail.check_can_send()
  After(Invitation { name, email, role })
}

data Invitation { name: UserName, email: Text, role: Role }

Invitation is backend.Change {
  fn save(self, admin: Staff, edit db: State, edit tx: Tx) {
    member = password_reset.invite(edit tx, @email, members.as_staff(admin), database)
    members.set_role(edit tx, member.id, @role.rank(), members.as_staff(admin), database)
    db.names.put(member.id, @name)
  }
}

// Removes someone who hasn't accepted, which ends their link and frees their address.
export mutation withdraw(admin: Staff, edit db: State, edit tx: Tx, id: Text) {
  access.check_admin(tx)
  members.withdraw_invitation(edit tx, id, members.as_staff(admin), database)
  db.names.remove(id)
  db.seats.remove(id)
}

export mutation set_role(admin: Staff, edit _db: State, edit tx: Tx, id: Text, role: Role) {
  members.set_role(edit tx, id, role.rank(), members.as_staff(admin), database)
}

// For someone who has left. They can't sign in and stop being an editor, but their meanings stay.
export mutation set_disabled(
  admin: Staff,
  edit db: State,
  edit tx: Tx,
  id: Text,
  is_disabled: Bool,
) {
  access.check_admin(tx)
  if is_disabled {
    _ = db.seats.update(id, seat => { seat.is_editor = false })
    members.disable(edit tx, id, members.as_staff(admin), database)
  } else {
    members.enable(edit tx, id, members.as_staff(admin), database)
  }
}

// What an admin is told before she clears up: whose suggestions they are, and how many.
pub data Backlog { author_id: Text, name: Text, waiting: Int }

// Withdraws all of a disabled account's waiting suggestions, in every department.
export mutation clear_up(_: Staff, edit db: State, edit tx: Tx, seen: Seen<Backlog>) {
  spec leaver = seen.value.author_id

  claim if succeeds {
    tx.role >= Role.admin.rank() and tx.members.get(leaver)?.disabled == true
  }

  // Just those go, and every other meaning and every reason stays as it was.
  claim if succeeds {
    every id: Text {
      was = (old db).entries.row(id)
      if was is some(entry) and entry.author_id == leaver and entry.status is :waiting {
        db.entries.row(id) is none
      } else {
        identical(db.entries.row(id), was)
      }
    }
  }

  claim identical(db.feedback, old db.feedback)

  author_id = seen.value.author_id
  access.check_may_clear_up(tx, author_id)
  ids = db.entries.all_with_key(it => it.waiting_from, author_id).keys()
  seen.check_unchanged(Backlog {
    author_id,
    name: account.name_of(db, author_id),
    waiting: ids.size,
  })

  for done, id in ids {
    invariant every other: Text {
      if ids[..done].has(other) {
        db.entries.row(other) is none
      } else {
        identical(db.entries.row(other), (old db).entries.row(other))
      }
    }

    db.entries.remove(id)
  }
}
