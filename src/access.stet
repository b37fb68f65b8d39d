// Who may see and do what. Queries and mutations ask these functions, and don't test the caller
// themselves.
import calls
import server/backend { Tx, User }
import server/private_rows
import ../share/meanings { Scope, company_wide }
import ./entry { Entry, Identity, Status }
import ./roles
import ./state { DepartmentName, Import, State }

// Whoever is signed in. Only this module can make one, so no export can ask as someone else.
pub type Caller { pub readonly id: Text, role: Int }

pub fn Caller.reading(user: User) -> Caller { Caller { id: user.id, role: user.role } }
pub fn Caller.writing(tx: Tx) -> Caller { Caller { id: tx.user_id, role: tx.role } }

// ## Departments

pub fn check_admin(tx: Tx) {
  if not roles.is_admin(tx.role) { fail calls.forbidden("Only an admin can do that.") }
}

pub fn department_name(db: State, id: Str) -> DepartmentName {
  db.departments.get(id) else fail calls.invalid("That department has been removed.")
}

pub fn scope_name(db: State, scope: Scope) -> Text {
  if scope is :department(id) { department_name(db, id) } else { company_wide }
}

// An editor who moved herself would leave her department's suggestions with nobody to read them.
pub fn check_may_move(db: State, tx: Tx) {
  if db.seats.get(tx.user_id)?.is_editor == true {
    fail calls.forbidden("You're your department's editor, so an admin has to move you.")
  }
}

// ## Entries

pub fn is_editor(db: State, caller: Caller, scope: Scope) -> Bool {
  db.is_editor_of(scope, caller.id, caller.role)
}

pub fn edited_scopes(db: State, caller: Caller) -> List<Scope> {
  var scopes: List<Scope> = [:company]
  if db.seats.get(caller.id) is some(seat) { scopes.push(:department(seat.department_id)) }
  scopes.filter(scope => is_editor(db, caller, scope))
}

pub fn check_may_review(db: State, caller: Caller) {
  if edited_scopes(db, caller).is_empty() {
    fail calls.forbidden("Only editors review suggestions.")
  }
}

pub fn edited_entries(db: State, caller: Caller) -> List<(Text, Entry)> {
  check_may_review(db, caller)
  scopes = edited_scopes(db, caller)
  scopes.flat_map(scope => db.entries.all_with_key(it => it.scope, scope.id()).to_list())
}

pub fn entries_with_key(db: State, caller: Caller, key: Str) -> List<(Text, Entry)> {
  rows = db.entries.all_with_key(it => it.letters, key).to_list()
  rows.filter(((_, saved)) => may_see(db, caller, saved))
}

// Whether this meaning has been retired, or declined where the caller could look that up.
pub fn sees_turned_down(db: State, caller: Caller, identity: Identity) -> Bool {
  claim result == sees_turned_down_spec(db, caller, identity)

  rows = db.entries.all_with_key(it => it.turned_down, identity).to_list()
  rows.any(((_, saved)) => may_see(db, caller, saved))
}

// This never runs. It mustn't ask `may_see` or an index, or one slip would change both.
pub spec fn sees_turned_down_spec(db: State, caller: Caller, identity: Identity) -> Bool {
  any id: Text {
    db.entries.row(id) is some(saved)
      and saved.identity() == identity
      and (saved.status is :retired
        or (saved.status is :declined
          and (saved.author_id == caller.id or is_editor(db, caller, saved.scope))))
  }
}

fn may_see(db: State, caller: Caller, saved: Entry) -> Bool {
  saved.status is not :declined or is_involved(db, caller, saved)
}

// The one say that an admin has over a department's suggestions.
pub fn check_may_clear_up(tx: Tx, author_id: Str) {
  check_admin(tx)
  author = tx.members.get(author_id) else fail calls.not_found("That account has been removed.")
  if not author.disabled {
    fail calls.forbidden("That account is enabled, so its suggestions can't be withdrawn.")
  }
}

pub type Action = approve | turn_down | reword | remove

// Returns why the caller may not do this, or none if they may. The lists ask this too, so the page
// offers only what the server would allow.
pub fn refusal(db: State, caller: Caller, saved: Entry, action: Action) -> Str? {
  spec is_its_editor = is_editor(db, caller, saved.scope)

  // `State.rules` would hold if every approval were refused, so this says just when one is allowed.
  claim if action is :approve {
    (result is none) == (is_its_editor and saved.status is not :approved)
  }

  claim if action is :turn_down {
    (result is none) == (is_its_editor and saved.status is :waiting | :approved)
  }

  // An author can reword or withdraw a suggestion until it's approved, and no other member can.
  claim if action is :reword | :remove {
    is_own_suggestion = saved.author_id == caller.id and saved.status is :waiting | :declined
    if is_own_suggestion { result is none } else { is_its_editor or result is not none }
  }

  entry_rules(
    action,
    saved.status,
    is_editor(db, caller, saved.scope),
    saved.author_id == caller.id,
  )
}

// The first row that matches wins.
table entry_rules(action: Action, status: Status, is_its_editor: Bool, is_author: Bool) -> Str? {
  :approve or :turn_down | _                     | false | _    => "Only its own editor can decide."
  :approve               | :approved             | _     | _    => "That's already approved."
  :turn_down             | :declined or :retired | _     | _    => "That's already turned down."
  :approve or :turn_down | _                     | _     | _    => none
  :reword or :remove     | :waiting or :declined | _     | true => none
  :reword or :remove     | _                     | false | _    => "Only its editor can change it."
  :reword                | :waiting or :approved | _     | _    => none
  :reword                | _                     | _     | _    => "That has been turned down."
  :remove                | :declined or :retired | _     | _    => none
  :remove                | _                     | _     | _    => "Decline or retire it first."
}

// Returns the entry if the caller may do `action` to it. One that they may not see isn't there.
pub fn entry_for(db: State, caller: Caller, id: Str, action: Action) -> Entry {
  gone = calls.not_found("That meaning has been removed.")
  saved = db.entries.get(id) else fail gone
  if not may_see(db, caller, saved) { fail gone }
  if refusal(db, caller, saved, action) is some(reason) { fail calls.forbidden(reason) }
  saved
}

// Why an entry was turned down, if that's any of the caller's business.
pub fn reason_for(db: State, caller: Caller, id: Str) -> Text? {
  claim if result is not none {
    db.entries.row(id) is some(row)
      and (row.author_id == caller.id or is_editor(db, caller, row.scope))
  }

  saved = try db.entries.get(id)
  if not is_involved(db, caller, saved) { return none }
  stored = try db.feedback.get(id)
  stored.read(private_rows.read_as(saved.author_id))?.reason
}

fn is_involved(db: State, caller: Caller, saved: Entry) -> Bool {
  saved.author_id == caller.id or is_editor(db, caller, saved.scope)
}

// ## Imports

pub fn latest_import(db: State, caller: Caller) -> Import? { db.imports.get(caller.id) }

// Whether undoing her import may remove one of its meanings. It spares an editor from retiring each
// one first, and gives nobody else a say over one that has been approved.
pub fn may_take_back(db: State, caller: Caller, saved: Entry) -> Bool {
  saved.author_id == caller.id
    and (saved.status is :waiting | :declined or is_editor(db, caller, saved.scope))
}
