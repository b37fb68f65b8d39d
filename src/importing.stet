// Bringing in a glossary from a spreadsheet.
import calls { Seen }
import server/backend { Tx, User }
import ../share/meanings { Scope, Wording }
import ../share/sheet { max_rows }
import ./access { Caller }
import ./entry { Entry }
import ./import_plan { Line }
import ./state { Import, State, max_entries_per_author }

// `ignored` names the columns that aren't used.
pub data Preview { lines: List<Line>, ignored: List<Text> }

// `scope_id` is for the rows that name no department.
export query preview(user: User, db: State, text: Text, scope_id: Text) -> Preview {
  found = sheet.read(text) catch unreadable { fail calls.invalid(unreadable.message()) }
  Preview {
    lines: import_plan.of(db, Caller.reading(user), found.rows, Scope.from_id(scope_id)),
    ignored: found.ignored,
  }
}

// Takes a preview's lines, and saves those that it said would be approved or would wait. The lines
// come from the browser, so they're worked out again from their cells.
export mutation confirm(edit db: State, edit tx: Tx, seen: Seen<List<Line>>, scope_id: Text) {
  // What was saved already stays as it was.
  claim every id: Text {
    (old db).entries.row(id) is none or identical(db.entries.row(id), (old db).entries.row(id))
  }

  claim identical(db, State { ..old db, entries: db.entries, imports: db.imports })

  // If it saves something, it becomes her latest import. Nobody else's is affected.
  claim db.imports.differs_only_at((old db).imports, tx.user_id)
  claim if succeeds {
    if seen.value.any(line => line.outcome is :approved | :waiting) {
      db.imports.row(tx.user_id) is some(latest)
        and latest.at == tx.now
        and are_the_new_ids(old db, db, latest.entry_ids)
    } else {
      identical(db.imports, (old db).imports)
    }
  }

  claim if succeeds {
    has_added(
      old db,
      db,
      tx.user_id,
      seen.value.filter(line => line.outcome is :approved | :waiting),
    )
  }

  // It only goes ahead if each line's outcome is still the right one, and none could be added
  // again.
  claim if succeeds {
    every i, line in seen.value {
      line.outcome == import_plan.outcome_due(old db, Caller.writing(old tx), seen.value, i)
    }
  }

  claim if succeeds { import_plan.are_there(db, seen.value) }

  // Each obeys `State.rules`.
  claim if succeeds {
    every id: Text {
      if (old db).entries.row(id) is none and db.entries.row(id) is some(entry) {
        is_allowed(old db, tx, entry)
      }
    }
  }

  claim if succeeds and not identical(db.entries, (old db).entries) {
    db.entries.count_by(it => it.author, tx.user_id) <= max_entries_per_author
  }

  if seen.value.size > max_rows { fail calls.invalid(sheet.Unreadable.too_many_rows.message()) }

  rows = seen.value.map(line => line.row)
  lines = import_plan.of(db, Caller.writing(tx), rows, Scope.from_id(scope_id))
  seen.check_unchanged(lines, "Something has changed since the preview, so nothing was saved.")

  additions = lines.filter(line => line.outcome.is_saved())
  if additions.is_empty() { return }
  entry_ids = save(edit db, edit tx, additions)
  made = Import { id: tx.new_id(), at: tx.now, entry_ids }
  db.imports.put(tx.user_id, made)

  total = db.entries.count_by(it => it.author, tx.user_id)
  if total > max_entries_per_author {
    fail calls.invalid(
      "Nothing was saved, since you'd have {total.with_commas()} meanings in your name. "
        + "One person can have at most {max_entries_per_author.with_commas()}."
    )
  }
}

fn save(edit db: State, edit tx: Tx, additions: [Line]) -> List<Text> {
  require every line in additions { line.outcome.is_saved() }
  claim identical(db, State { ..old db, entries: db.entries })
  claim tx.user_id == old tx.user_id and tx.role == old tx.role and tx.now == old tx.now
  claim has_added(old db, db, tx.user_id, additions)
  claim are_the_new_ids(old db, db, result)

  var ids = List<Text>()
  for line in additions {
    id = tx.new_id()
    db.entries.insert(id, entry_for(line, tx))
    ids.push(id)
  }

  ids
}

spec fn are_the_new_ids(before: State, after: State, ids: [Text]) -> Bool {
  every id: Text {
    ids.has(id) == (before.entries.row(id) is none and after.entries.row(id) is not none)
  }
}

// There's one new meaning for each line, just as that was shown, and the rest are as they were.
spec fn has_added(before: State, after: State, importer_id: Str, lines: [Line]) -> Bool {
  each_is_there = every line in lines {
    any id: Text {
      before.entries.row(id) is none and is_as_shown(after, id, line, importer_id)
    }
  }

  nothing_else = every id: Text {
    identical(after.entries.row(id), before.entries.row(id))
      or (before.entries.row(id) is none
        and any line in lines { is_as_shown(after, id, line, importer_id) })
  }

  after.entries.size() == before.entries.size() + lines.size and each_is_there and nothing_else
}

spec fn is_allowed(db: State, tx: Tx, entry: Entry) -> Bool {
  meanings.says_something(entry.wording.expansion)
    and (entry.scope is :company or db.departments.row(entry.scope.id()) is not none)
    and (entry.status is :waiting or db.is_editor_of(entry.scope, tx.user_id, tx.role))
}

spec fn is_as_shown(db: State, id: Str, line: Line, importer_id: Str) -> Bool {
  saved = db.entries.row(id) else return false
  saved.letters == line.row.letters
    and saved.wording.expansion == line.row.meaning
    and saved.wording.note == line.row.note
    and line.scope == saved.scope
    and saved.author_id == importer_id
    and (saved.status is :waiting or saved.decision?.editor_id == importer_id)
    and (line.outcome, saved.status) is (:approved, :approved) | (:waiting, :waiting)
}

fn entry_for(line: Line, tx: Tx) -> Entry {
  var entry = Entry {
    letters: line.row.letters,
    wording: Wording { expansion: line.row.meaning, note: line.row.note },
    scope: line.scope else panic("a row with no department is a problem"),
    author_id: tx.user_id,
    suggested_at: tx.now,
  }

  if line.outcome is :approved { entry.decide(:approved, tx) }
  entry
}
