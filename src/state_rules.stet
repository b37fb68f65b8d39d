// The rules that every change has to keep, by subject. Each is checked before a change is saved.
// One that's given to `keeps_rule` is also proved for every change that the server can make, and
// one that's given to `guard_rule` says why it isn't.
part of state

// ## People and departments

fn check_people(before: State, after: State, edit tx: saved_state.Tx) {
  State { names, departments, seats, .. } = after
  is_admin = roles.is_admin(tx.role)

  only_own_name = names.all_changes(before.names, (id, _, _) => id == tx.user_id)
  kept_only_own_name =
    tx.keeps_rule("only an admin can set someone else's name", is_admin or only_own_name)
  proved require kept_only_own_name

  same_departments = departments.all_changes(before.departments, (_, _, _) => false)
  kept_same_departments =
    tx.keeps_rule("only an admin can change the departments", is_admin or same_departments)
  proved require kept_same_departments

  only_own_seat = seats.all_changes(before.seats, (id, _, seat) => {
    id == tx.user_id and seat?.is_editor != true
  })

  kept_only_own_seat = tx.keeps_rule(
    "only an admin can appoint an editor or move someone else",
    is_admin or only_own_seat,
  )
  proved require kept_only_own_seat

  no_editor_moved = seats.all_old_rows(before.seats, seat => not seat.is_editor)
  kept_no_editor_moved =
    tx.keeps_rule("only an admin can move or unseat an editor", is_admin or no_editor_moved)
  proved require kept_no_editor_moved

  no_leaver_edits = seats.all_changes(before.seats, (id, _, seat) => {
    seat?.is_editor != true or tx.members.get(id)?.disabled != true
  })

  kept_no_leaver_edits = tx.keeps_rule("a disabled account isn't made an editor", no_leaver_edits)
  proved require kept_no_leaver_edits
}

// ## Who may decide, change or add a meaning

fn check_who_changes_meanings(before: State, after: State, edit tx: saved_state.Tx) {
  State { entries, .. } = after
  is_admin = roles.is_admin(tx.role)

  only_own_decisions = entries.all_changes(before.entries, (_, _, saved) => {
    entry = saved else return true
    entry.status is :waiting
      or (before.is_editor_of(entry.scope, tx.user_id, tx.role)
        and entry.decision?.editor_id == tx.user_id)
  })

  kept_only_own_decisions = tx.keeps_rule(
    "an editor decides only for her own department, in her own name",
    only_own_decisions,
  )
  proved require kept_only_own_decisions

  only_own_entries = entries.all_changes(before.entries, (_, old_entry, new_entry) => {
    entry = old_entry else return true
    is_leavers = entry.status is :waiting and tx.members.get(entry.author_id)?.disabled == true
    before.is_editor_of(entry.scope, tx.user_id, tx.role)
      or (entry.author_id == tx.user_id and entry.status is :waiting | :declined)
      or (is_admin and is_leavers and new_entry is none)
  })

  kept_only_own_entries = tx.keeps_rule(
    "only its editor, its author until it's approved, or a clearing up changes a meaning",
    only_own_entries,
  )
  proved require kept_only_own_entries

  none_added = entries.all_changes(before.entries, (_, old_entry, _) => old_entry is not none)
  within_limit = entries.count_by(it => it.author, tx.user_id) <= max_entries_per_author
  kept_within_limit =
    tx.keeps_rule("nobody adds meanings beyond their limit", none_added or within_limit)
  proved require kept_within_limit
}

// ## What a meaning may hold

fn check_what_meanings_hold(before: State, after: State, edit tx: saved_state.Tx) {
  State { entries, .. } = after

  never_moved = entries.all_changes(before.entries, (_, old_entry, new_entry) => {
    entry = new_entry else return true
    was = old_entry else return entry.author_id == tx.user_id
    entry.scope == was.scope and entry.letters == was.letters and entry.author_id == was.author_id
  })

  kept_never_moved =
    tx.keeps_rule("a meaning keeps its department, its letters and its author", never_moved)
  proved require kept_never_moved

  // Letters that an earlier release saved stay, even if they'd now be refused, so this can't be
  // part of an entry's type. It's only checked, since a proof goes by what `importing.confirm`
  // claims, and that doesn't mention the test of each row's letters.
  only_acronyms = entries.all_changes(before.entries, (_, old_entry, new_entry) => {
    entry = new_entry else return true
    old_entry is not none or is_acronym(entry.letters)
  })

  tx.guard_rule("a new meaning's letters are an acronym", only_acronyms)

  // This isn't a unique index, which would stop the server from starting if a release came to
  // take two saved wordings for the same one. It's only checked, since no claim links the ways in
  // which the mutations look for a twin to this count.
  no_twins = entries.all_changes(before.entries, (_, _, saved) => {
    entry = saved else return true
    entry.status.is_turned_down()
      or entries.count_by(it => it.approved_or_waiting, entry.identity()) == 1
  })

  tx.guard_rule("a department isn't given a meaning that it has", no_twins)

  // One that an earlier release saved can still be turned down.
  no_empty_meaning = entries.all_changes(before.entries, (_, _, saved) => {
    entry = saved else return true
    entry.status.is_turned_down() or says_something(entry.wording.expansion)
  })

  kept_no_empty_meaning =
    tx.keeps_rule("a meaning that's suggested or approved says something", no_empty_meaning)
  proved require kept_no_empty_meaning
}

// ## Reasons for turning a meaning down

fn check_reasons(before: State, after: State, edit tx: saved_state.Tx) {
  State { entries, feedback, .. } = after

  only_own_feedback = feedback.all_changes(before.feedback, (id, _, saved) => {
    row = saved else return true
    entries.get(id) is some(entry)
      and row.owner == entry.author_id
      and before.is_editor_of(entry.scope, tx.user_id, tx.role)
  })

  kept_only_own_feedback =
    tx.keeps_rule("a reason goes from a meaning's editor to its author", only_own_feedback)
  proved require kept_only_own_feedback

  erased_by_involved = feedback.all_changes(before.feedback, (id, _, saved) => {
    saved is not none
      or (before.entries.get(id) is some(entry)
        and (entry.author_id == tx.user_id
          or before.is_editor_of(entry.scope, tx.user_id, tx.role)))
  })

  kept_erased_by_involved =
    tx.keeps_rule("only a meaning's author or editor can erase a reason", erased_by_involved)
  proved require kept_erased_by_involved
}

// ## The record of each person's latest import

fn check_imports(before: State, after: State, edit tx: saved_state.Tx) {
  State { entries, imports, .. } = after

  only_own_import = imports.all_changes(before.imports, (id, _, _) => id == tx.user_id)
  kept_only_own_import =
    tx.keeps_rule("only its importer records or ends an import", only_own_import)
  proved require kept_only_own_import

  lists_only_added = imports.all_changes(before.imports, (_, _, saved) => {
    latest = saved else return true
    latest.entry_ids.all(id => entries.has(id) and not before.entries.has(id))
  })

  kept_lists_only_added =
    tx.keeps_rule("an import lists only meanings that it added", lists_only_added)
  proved require kept_lists_only_added
}
