// Bringing in a glossary from a spreadsheet.
import calls
import server/backend { User }
import ../share/meanings { Scope }
import ../share/sheet
import ./access { Caller }
import ./import_plan { Line }
import ./state { State }

// `ignored` names the columns that aren't used.
pub data Preview { lines: List<Line>, ignored: List<Text> }

// `scope_id` is for the rows that name no department.
export query preview(user: User, db: State, text: Text, scope_id: Text) -> Preview {
  found = sheet.read(text) catch unreadable { fail calls.invalid(unreadable.message()) }
  Preview {
    lines: import_plan.of(db, Caller.reading(user), found.rows, Scope.from_id(scope_id)),
    ignored: found.ignored,
  }
}
