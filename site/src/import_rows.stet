// A sheet's rows, with what becomes of each.
import fields
import extra/data_table
import ../../share/meanings {
  company_wide, max_expansion_chars, max_note_chars, says_nothing_message,
}
import ../../src/departments { Department }
import ../../src/import_plan { Line, Outcome, Problem }

table label_of(outcome: Outcome) -> Str {
  :problem       => "Problem"
  :already_there => "Already there"
  :turned_down   => "Turned down before"
  :approved      => "Will be approved"
  :waiting       => "Will wait"
}

table tone_of(outcome: Outcome) -> Literal? {
  :problem  => "danger"
  :approved => "success"
  :waiting  => "warning"
  else      => none
}

table remark_on(problem: Problem) -> Text {
  :extra_text         => "It has text beyond the last column."
  :not_an_acronym     => "Letters needs one acronym with its capitals, such as PO, P&L, SaaS or Q3."
  :no_meaning         => "It has no meaning."
  :long_meaning       => "A meaning can have up to {max_expansion_chars} characters."
  :empty_meaning      => says_nothing_message
  :long_note          => "A note can have up to {max_note_chars} characters."
  :no_such_department => "There’s no such department."
}

data ShownRow {
  number: Int,
  letters: Text,
  meaning: Text,
  note: Text,
  department: Text,
  outcome: Outcome,
  remark: Text,
}

ShownRow is fields.Fields

fn shown(line: Line, choices: [Department]) -> ShownRow {
  named = choices.first_where(it => it.id == line.scope?.id())?.name
  ShownRow {
    number: line.row.number,
    letters: line.row.letters,
    meaning: line.row.meaning,
    note: line.row.note,
    department: if line.scope is some(:company) {
      company_wide
    } else {
      named else line.row.department
    },
    outcome: line.outcome,
    remark: if line.problem is some(problem) {
      remark_on(problem)
    } else if line.is_tie {
      "It will tie with another meaning."
    } else {
      ""
    },
  }
}

pub view ImportRows(lines: List<Line>, choices: [Department], has_counts: Bool) {
  var only: Outcome? = none
  live rows =
    lines.filter(line => @only is none or @only == line.outcome).map(line => shown(line, choices))

  if has_counts {
    <div class="sources outcomes" role="group" aria-label="Outcomes">
      <button class="small" aria-pressed={@only is none} on.click={@only = none}>
        "All ({lines.size.with_commas()})"
      </button>
      for outcome in Outcome.all {
        <button class="small" aria-pressed={@only == outcome} on.click={@only = outcome}>
          "{label_of(outcome)} ({lines.count(line => line.outcome == outcome).with_commas()})"
        </button>
      }
    </div>
  }

  // Each outcome starts at its first page.
  <RowTable key={@only} rows={@rows}/>
}

view RowTable(rows: List<ShownRow>) {
  live columns = [
    data_table.column("number", "Row", cell_class: "card-top"),
    data_table.column("letters", "Letters", cell_class: "card-top"),
    data_table.column("meaning", "Meaning", cell_class: "wrap"),
    data_table.column("department", "Department", cell_class: "wrap"),
    data_table.column("outcome", "Outcome", cell_class: "wrap"),
  ]
  live table = data_table.table(rows, row => "{row.number}", @columns, default_sort: "number")

  <data_table.Table table={@table} label="Rows" class="import-rows" empty="There are no such rows.">
    view cell(row, field) {
      match field {
        "number" => "{row.number}"
        "letters" => <span class="letters">{row.letters}</span>
        "meaning" => <div class="with-note">
          {row.meaning} <small class="muted">{row.note}</small>
        </div>
        "department" => "{row.department}"
        else => <div class="with-note">
          <span class="status {tone_of(row.outcome) else ""}">{label_of(row.outcome)}</span>
          <small>{row.remark}</small>
        </div>
      }
    }
  </data_table.Table>
  <data_table.Footer table={@table}/>
}
