// What the server saves, and the rules that it follows. Rows are held in memory, and each change is
// synced to a log on disk before the reply is sent.
part state_rules

import server/members
import server/private_rows { Private }
import server/saved_state
import server/store
import ../share/letters { is_acronym }
import ../share/meanings { Scope, says_something }
import ./entry { Entry, EntryIndexes, Feedback }
import ./roles { Role }

// A form shows the message that follows each `where`.
pub type UserName = Text
  where not it.is_blank() and it.char_count() <= 100, "Enter a name of up to 100 characters."

pub type DepartmentName = Text
  where not it.is_blank() and it.char_count() <= 40, "Enter a name of up to 40 characters."

// The department that someone belongs to. An editor's powers are part of her seat, so they can't be
// for any other department.
pub data Seat { department_id: Text, is_editor: Bool }

pub data SeatIndexes { department: store.Index<Text> }

pub SeatIndexes is store.Indexes<Text, Seat> {
  fn add_keys(edit self, _user_id: Text, seat: Seat) { @department.add(seat.department_id) }
}

// The meanings that an import added. Some may have been removed since, but no id is used twice.
pub data Import { id: Text, at: Moment, entry_ids: List<Text> }

// Without a limit, one member could make an editor's queue too large to open. This is twice the
// size of a large company's whole dictionary.
pub const max_entries_per_author = 10_000

pub type State {
  // By user id. Others are shown these, and not email addresses.
  pub names: store.Table<Text, UserName> = store.Table(),
  pub departments: store.Table<Text, DepartmentName> = store.Table(),  // by id
  pub seats: store.Table<Text, Seat, store.InMemory, SeatIndexes> = store.Table(),  // by user id
  pub entries: store.Table<Text, Entry, store.InMemory, EntryIndexes> = store.Table(),  // by id
  // By entry id. Each row's owner is the entry's author.
  pub feedback: store.Table<Text, Private<Feedback>> = store.Table(),
  // By user id. Each person's latest that saved something is kept, until she undoes it.
  pub imports: store.Table<Text, Import> = store.Table(),
}

pub State is store.Tables

pub fn State.is_in_use(self, department_id: Str) -> Bool {
  @seats.count_by(it => it.department, department_id) > 0
    or @entries.count_by(it => it.scope, department_id) > 0
}

pub fn State.is_editor_of(self, scope: Scope, user_id: Str, role: Int) -> Bool {
  // The rules and the mutations both call this, so only these claims would notice a mistake in it.
  claim if scope is :company { result == (role >= Role.admin.rank()) }
  claim if scope is :department(id) {
    result == (@seats.get(user_id) == Seat { department_id: id, is_editor: true })
  }

  match scope {
    :company => roles.is_admin(role)
    :department(id) =>
      @seats.get(user_id) is some(seat) and seat.is_editor and seat.department_id == id
  }
}

pub const database = saved_state.Database<State>.new()

// Users sign in with an email address that they've shown is theirs. Their session is in a cookie.
pub const store_options: saved_state.Options = saved_state.Options {
  members: members.Options {
    token_transport: :cookie,
    names: :confirmed_emails,
    // So that an admin who leaves can be removed by another.
    top_role: Role.admin.rank(),
  },
}

pub State is saved_state.Stored {
  keeps_members = true
  keeps_jobs = true
  staff_role = Role.admin.rank()  // The lowest rank for an export that takes `Staff`.

  // This runs after every change, and if a rule is broken, nothing is saved. The rules are in
  // state_rules.stet.
  fn rules(before: State, after: State, edit tx: saved_state.Tx) {
    // A new table won't compile until it's listed here, so that its rules aren't forgotten.
    State { names: _, departments: _, seats: _, entries: _, feedback: _, imports: _ } = after

    check_people(before, after, edit tx)
    check_who_changes_meanings(before, after, edit tx)
    check_what_meanings_hold(before, after, edit tx)
    check_reasons(before, after, edit tx)
    check_imports(before, after, edit tx)

    // A function that has such a line passes on those of its helpers, for each change to prove.
    // Without it, they'd have to be proved here, of any two states at all.
    proved require true
  }

  fn invariants(before: State, after: State, edit checks: saved_state.Checks) {
    State { departments, seats, entries, .. } = after

    seats_exist =
      seats.all_new_values(before.seats, seat => seat.department_id, id => departments.has(id))
    kept_seats_exist = checks.keeps_rule("a person's department exists", seats_exist)
    proved require kept_seats_exist

    scopes_exist = entries.all_new_values(
      before.entries,
      entry => entry.scope,
      scope => { scope is :company or departments.has(scope.id()) },
    )
    kept_scopes_exist = checks.keeps_rule("a meaning's department exists", scopes_exist)
    proved require kept_scopes_exist

    none_in_use = departments.all_changes(before.departments, (id, _, _) => {
      departments.has(id) or not after.is_in_use(id)
    })

    kept_none_in_use = checks.keeps_rule("a department that's in use isn't removed", none_in_use)
    proved require kept_none_in_use
  }
}
