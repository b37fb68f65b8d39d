// What importing a sheet would do with each of its rows.
import unicode
import ../share/letters { Letters, key_of }
import ../share/meanings { Expansion, Note, Scope, company_wide, says_something }
import ../share/sheet { Row }
import ./access { Caller }
import ./entry { Identity, identity_of }
import ./state { State }

pub type Outcome = problem | already_there | turned_down | approved | waiting

pub fn Outcome.is_saved(self) -> Bool { self is :approved | :waiting }

pub type Problem =
  | extra_text
  | not_an_acronym
  | no_meaning
  | long_meaning
  | empty_meaning
  | long_note
  | no_such_department

// `scope` is none if the row's department doesn't exist.
pub data Line {
  row: Row,
  scope: Scope?,
  outcome: Outcome,
  problem: Problem? = none,
  is_tie: Bool = false,
}

// `fallback` is for the rows that name no department.
pub fn of(db: State, caller: Caller, rows: [Row], fallback: Scope) -> List<Line> {
  scopes = scopes_by_name(db, fallback)
  var lines = List<Line>(), added = Set<Identity>()

  // A meaning may have been turned down thousands of times, so it's only looked up once.
  var turned_down = Set<Identity>()

  for row in rows {
    scope = scopes.get(unicode.name_key(row.department))
    problem = problem_in(row)
    if problem is none and scope is some(place) {
      identity = identity_of(row.letters, place, row.meaning)
      outcome: Outcome = if added.has(identity) or db.entries.count_by(it => it.identity, identity) > 0 {
        :already_there
      } else if turned_down.has(identity) or access.was_turned_down(db, caller, identity) {
        turned_down.add(identity)
        :turned_down
      } else {
        added.add(identity)
        if access.is_editor(db, caller, place) { :approved } else { :waiting }
      }

      lines.push(Line { row, scope, outcome })
    } else {
      lines.push(Line { row, scope, outcome: :problem, problem: problem else :no_such_department })
    }
  }

  with_ties_marked(db, lines)
}

// The keys are from `unicode.name_key`.
fn scopes_by_name(db: State, fallback: Scope) -> Map<Text, Scope> {
  var scopes = Map<Text, Scope>()
  for row in db.departments.all() { scopes[unicode.name_key(row.value())] = :department(row.key()) }
  scopes[unicode.name_key(company_wide)] = :company
  if fallback is :company or db.departments.has(fallback.id()) { scopes[""] = fallback }
  scopes
}

// Extra text comes first, since the other cells may then be in the wrong columns.
fn problem_in(row: Row) -> Problem? {
  if row.has_extra_text { return :extra_text }
  if Letters.of(row.letters) is none { return :not_an_acronym }
  if row.meaning.is_empty() { return :no_meaning }
  if Expansion.of(row.meaning) is none { return :long_meaning }
  if not says_something(row.meaning) { return :empty_meaning }
  if Note.of(row.note) is none { return :long_note }
  none
}

// Meanings tie if they're approved with the same letters' key and scope's id.
type Slot = (Text, Text)

fn Line.slot(self) -> Slot? {
  if @outcome is not :approved { return none }
  (key_of(@row.letters), (try @scope).id())
}

fn with_ties_marked(db: State, lines: [Line]) -> List<Line> {
  var in_sheet = Map<Slot, Int>()
  for line in lines {
    if line.slot() is some(slot) { in_sheet.get_or_insert(slot, 0) += 1 }
  }

  lines.map(line => Line {
    ..line,
    is_tie: line.slot() is some(slot)
      and (in_sheet.get(slot) != 1 or db.entries.count_by(it => it.approved_as, slot) > 0),
  })
}
