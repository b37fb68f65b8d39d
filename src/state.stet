// What the server saves, and the rules that it follows. Rows are held in memory, and each change is
// synced to a log on disk before the reply is sent.
import server/members
import server/private_rows { Private }
import server/saved_state
import server/store
import ../share/letters { is_acronym }
import ../share/meanings { Scope, says_something }
import ./entry { Entry, EntryIndexes, Feedback }
import ./roles { Role }

// A form shows the message that follows each `where`.
pub type UserName = Text
  where not it.is_blank() and it.char_count() <= 100, "Enter a name of up to 100 characters."

pub type DepartmentName = Text
  where not it.is_blank() and it.char_count() <= 40, "Enter a name of up to 40 characters."

// The department that someone belongs to. An editor's powers are part of her seat, so they can't be
// for any other department.
pub data Seat { department_id: Text, is_editor: Bool }

pub data SeatIndexes { department: store.Index<Text> }

pub SeatIndexes is store.Indexes<Text, Seat> {
  fn add_keys(edit self, _user_id: Text, seat: Seat) { @department.add(seat.department_id) }
}

// The meanings that an import added. Some may have been removed since, but no id is used twice.
pub data Import { id: Text, at: Moment, entry_ids: List<Text> }

// Without a limit, one member could make an editor's queue too large to open. This is twice the
// size of a large company's whole dictionary.
pub const max_entries_per_author = 10_000

pub type State {
  // By user id. Others are shown these, and not email addresses.
  pub names: store.Table<Text, UserName> = store.Table(),
  pub departments: store.Table<Text, DepartmentName> = store.Table(),  // by id
  pub seats: store.Table<Text, Seat, store.InMemory, SeatIndexes> = store.Table(),  // by user id
  pub entries: store.Table<Text, Entry, store.InMemory, EntryIndexes> = store.Table(),  // by id
  // By entry id. Each row's owner is the entry's author.
  pub feedback: store.Table<Text, Private<Feedback>> = store.Table(),
  // By user id. Each person's latest that saved something is kept, until she undoes it.
  pub imports: store.Table<Text, Import> = store.Table(),
}

pub State is store.Tables

pub fn State.is_in_use(self, department_id: Str) -> Bool {
  @seats.count_by(it => it.department, department_id) > 0
    or @entries.count_by(it => it.scope, department_id) > 0
}

pub fn State.is_editor_of(self, scope: Scope, user_id: Str, role: Int) -> Bool {
  // The rules and the mutations both call this, so only these claims would notice a mistake in it.
  claim if scope is :company { result == (role >= Role.admin.rank()) }
  claim if scope is :department(id) {
    result == (@seats.get(user_id) == Seat { department_id: id, is_editor: true })
  }

  match scope {
    :company => roles.is_admin(role)
    :department(id) =>
      @seats.get(user_id) is some(seat) and seat.is_editor and seat.department_id == id
  }
}

pub const database = saved_state.Database<State>.new()

// Users sign in with an email address that they've shown is theirs. Their session is in a cookie.
pub const store_options: saved_state.Options = saved_state.Options {
  members: members.Options {
    token_transport: :cookie,
    names: :confirmed_emails,
    // So that an admin who leaves can be removed by another.
    top_role: Role.admin.rank(),
  },
}

pub State is saved_state.Stored {
  keeps_members = true
  keeps_jobs = true
  staff_role = Role.admin.rank()  // The lowest rank for an export that takes `Staff`.

  // This runs after every change, and if a rule is broken, nothing is saved.
  fn rules(before: State, after: State, edit tx: saved_state.Tx) {
    State { names, departments, seats, entries, feedback, imports } = after
    is_admin = roles.is_admin(tx.role)

    only_own_name = names.all_changes(before.names, (id, _, _) => id == tx.user_id)
    kept_names =
      tx.keeps_rule("only an admin can set someone else's name", is_admin or only_own_name)
    proved require kept_names

    same_departments = departments.all_changes(before.departments, (_, _, _) => false)
    kept_departments =
      tx.keeps_rule("only an admin can change the departments", is_admin or same_departments)
    proved require kept_departments

    only_own_seat = seats.all_changes(before.seats, (id, _, seat) => {
      id == tx.user_id and seat?.is_editor != true
    })

    kept_seats = tx.keeps_rule(
      "only an admin can appoint an editor or move someone else",
      is_admin or only_own_seat,
    )
    proved require kept_seats

    no_editor_moved = seats.all_old_rows(before.seats, seat => not seat.is_editor)
    kept_editors =
      tx.keeps_rule("only an admin can move or unseat an editor", is_admin or no_editor_moved)
    proved require kept_editors

    no_leaver_edits = seats.all_changes(before.seats, (id, _, seat) => {
      seat?.is_editor != true or tx.members.get(id)?.disabled != true
    })

    kept_leavers_out = tx.keeps_rule("a disabled account isn't made an editor", no_leaver_edits)
    proved require kept_leavers_out

    only_own_decisions = entries.all_changes(before.entries, (_, _, saved) => {
      entry = saved else return true
      entry.status is :waiting
        or (before.is_editor_of(entry.scope, tx.user_id, tx.role)
          and entry.decision?.editor_id == tx.user_id)
    })

    kept_decisions = tx.keeps_rule(
      "an editor decides only for her own department, in her own name",
      only_own_decisions,
    )
    proved require kept_decisions

    only_own_entries = entries.all_changes(before.entries, (_, old_entry, new_entry) => {
      entry = old_entry else return true
      is_leavers = entry.status is :waiting and tx.members.get(entry.author_id)?.disabled == true
      before.is_editor_of(entry.scope, tx.user_id, tx.role)
        or (entry.author_id == tx.user_id and entry.status is :waiting | :declined)
        or (is_admin and is_leavers and new_entry is none)
    })

    kept_entries = tx.keeps_rule(
      "only its editor, its author until it's approved, or a clearing up changes a meaning",
      only_own_entries,
    )
    proved require kept_entries

    never_moved = entries.all_changes(before.entries, (_, old_entry, new_entry) => {
      entry = new_entry else return true
      was = old_entry else return entry.author_id == tx.user_id
      entry.scope == was.scope and entry.letters == was.letters and entry.author_id == was.author_id
    })

    kept_places =
      tx.keeps_rule("a meaning keeps its department, its letters and its author", never_moved)
    proved require kept_places

    // Letters that an earlier release saved stay, even if they'd now be refused.
    only_acronyms = entries.all_changes(before.entries, (_, old_entry, new_entry) => {
      entry = new_entry else return true
      old_entry is not none or is_acronym(entry.letters)
    })

    tx.guard_rule("a new meaning's letters are an acronym", only_acronyms)

    // This isn't a unique index, which would stop the server from starting if a release came to
    // take two saved wordings for the same one.
    no_twins = entries.all_changes(before.entries, (_, _, saved) => {
      entry = saved else return true
      entry.status.is_turned_down()
        or entries.count_by(it => it.approved_or_waiting, entry.identity()) == 1
    })

    tx.guard_rule("a department isn't given a meaning that it has", no_twins)

    // One that an earlier release saved can still be turned down.
    none_empty = entries.all_changes(before.entries, (_, _, saved) => {
      entry = saved else return true
      entry.status.is_turned_down() or says_something(entry.wording.expansion)
    })

    kept_words = tx.keeps_rule("a meaning that's suggested or approved says something", none_empty)
    proved require kept_words

    none_added = entries.all_changes(before.entries, (_, old_entry, _) => old_entry is not none)
    within_limit = entries.count_by(it => it.author, tx.user_id) <= max_entries_per_author
    kept_limit =
      tx.keeps_rule("nobody adds meanings beyond their limit", none_added or within_limit)
    proved require kept_limit

    only_own_feedback = feedback.all_changes(before.feedback, (id, _, saved) => {
      row = saved else return true
      entries.get(id) is some(entry)
        and row.owner == entry.author_id
        and before.is_editor_of(entry.scope, tx.user_id, tx.role)
    })

    kept_feedback =
      tx.keeps_rule("a reason goes from a meaning's editor to its author", only_own_feedback)
    proved require kept_feedback

    only_involved = feedback.all_changes(before.feedback, (id, _, saved) => {
      saved is not none
        or (before.entries.get(id) is some(entry)
          and (entry.author_id == tx.user_id
            or before.is_editor_of(entry.scope, tx.user_id, tx.role)))
    })

    kept_reasons =
      tx.keeps_rule("only a meaning's author or editor can erase a reason", only_involved)
    proved require kept_reasons

    only_own_import = imports.all_changes(before.imports, (id, _, _) => id == tx.user_id)
    kept_imports = tx.keeps_rule("only its importer records or ends an import", only_own_import)
    proved require kept_imports

    only_added = imports.all_changes(before.imports, (_, _, saved) => {
      latest = saved else return true
      latest.entry_ids.all(id => entries.has(id) and not before.entries.has(id))
    })

    kept_additions = tx.keeps_rule("an import lists only meanings that it added", only_added)
    proved require kept_additions
  }

  fn invariants(before: State, after: State, edit checks: saved_state.Checks) {
    State { departments, seats, entries, .. } = after

    seats_exist =
      seats.all_new_values(before.seats, seat => seat.department_id, id => departments.has(id))
    kept_seats_exist = checks.keeps_rule("a person's department exists", seats_exist)
    proved require kept_seats_exist

    scopes_exist = entries.all_new_values(
      before.entries,
      entry => entry.scope,
      scope => { scope is :company or departments.has(scope.id()) },
    )
    kept_scopes_exist = checks.keeps_rule("a meaning's department exists", scopes_exist)
    proved require kept_scopes_exist

    none_in_use = departments.all_changes(before.departments, (id, _, _) => {
      departments.has(id) or not after.is_in_use(id)
    })

    kept_none_in_use = checks.keeps_rule("a department that's in use isn't removed", none_in_use)
    proved require kept_none_in_use
  }
}
