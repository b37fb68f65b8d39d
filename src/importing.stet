// Bringing in a glossary from a spreadsheet.
import calls { Seen }
import server/backend { Tx, User }
import ../share/meanings { Scope, Wording }
import ../share/sheet { max_rows }
import ./access { Caller }
import ./entry { Entry }
import ./import_plan { Line }
import ./state { State, max_entries_per_author }

// `ignored` names the columns that aren't used.
pub data Preview { lines: List<Line>, ignored: List<Text> }

// `scope_id` is for the rows that name no department.
export query preview(user: User, db: State, text: Text, scope_id: Text) -> Preview {
  found = sheet.read(text) catch unreadable { fail calls.invalid(unreadable.message()) }
  Preview {
    lines: import_plan.of(db, Caller.reading(user), found.rows, Scope.from_id(scope_id)),
    ignored: found.ignored,
  }
}

// Takes a preview's lines, and saves those that it said would be approved or would wait. The lines
// come from the browser, so they're worked out again from their cells.
export mutation confirm(edit db: State, edit tx: Tx, seen: Seen<List<Line>>, scope_id: Text) {
  if seen.value.size > max_rows { fail calls.invalid(sheet.Unreadable.too_many_rows.message()) }

  rows = seen.value.map(line => line.row)
  lines = import_plan.of(db, Caller.writing(tx), rows, Scope.from_id(scope_id))
  seen.check_unchanged(lines, "Something has changed since the preview, so nothing was saved.")

  additions = lines.filter(line => line.outcome.is_saved())
  if additions.is_empty() { return }
  for line in additions { db.entries.insert(tx.new_id(), entry_for(line, tx)) }

  total = db.entries.count_by(it => it.author, tx.user_id)
  if total > max_entries_per_author {
    fail calls.invalid(
      "Nothing was saved, since you'd have {total.with_commas()} meanings in your name. "
        + "One person can have at most {max_entries_per_author.with_commas()}."
    )
  }
}

fn entry_for(line: Line, tx: Tx) -> Entry {
  var entry = Entry {
    letters: line.row.letters,
    wording: Wording { expansion: line.row.meaning, note: line.row.note },
    scope: line.scope else panic("a row with no department is a problem"),
    author_id: tx.user_id,
    suggested_at: tx.now,
  }

  if line.outcome is :approved { entry.decide(:approved, tx) }
  entry
}
