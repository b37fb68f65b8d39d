// What importing a sheet would do with each of its rows.
import unicode
import ../share/letters { Letters, key_of }
import ../share/meanings { Expansion, Note, Scope, company_wide, says_something }
import ../share/sheet { Row }
import ./access { Caller }
import ./entry { Identity, Slot, identity_of, slot_of }
import ./state { State }

pub type Outcome = problem | already_there | turned_down | approved | waiting

pub fn Outcome.is_saved(self) -> Bool { self is :approved | :waiting }

pub type Problem =
  | extra_text
  | not_an_acronym
  | no_meaning
  | long_meaning
  | empty_meaning
  | long_note
  | no_such_department

// `scope` is none if the row's department doesn't exist.
pub data Line {
  row: Row,
  scope: Scope?,
  outcome: Outcome,
  problem: Problem? = none,
  is_tie: Bool = false,
}

// `fallback` is for the rows that name no department.
pub fn of(db: State, caller: Caller, rows: [Row], fallback: Scope) -> List<Line> {
  claim result.size == rows.size
  claim every i, line in result {
    line.row == rows[i]
      and line.scope == scopes_by_name(db, fallback).get(unicode.name_key(line.row.department))
      and line.outcome == outcome_due(db, caller, result, i)
  }

  claim every i, line in result { line.is_tie == will_tie(db, result, i) }
  claim every line in result {
    if line.outcome.is_saved() { may_be_saved(db, caller, line) }
  }

  with_ties_marked(db, judged(db, caller, rows, scopes_by_name(db, fallback)))
}

fn judged(db: State, caller: Caller, rows: [Row], scopes: Map<Text, Scope>) -> List<Line> {
  claim result.size == rows.size
  claim every i, line in result {
    line.row == rows[i]
      and line.scope == scopes.get(unicode.name_key(line.row.department))
      and line.outcome == outcome_due(db, caller, result, i)
  }

  var lines = List<Line>(), added = Set<Identity>()

  // A meaning may have been turned down thousands of times, so it's only looked up once.
  var turned_down = Set<Identity>()

  for done, row in rows {
    invariant lines.size == done
    invariant every identity: Identity {
      added.has(identity) == any j in 0..done { adds(lines[j], identity) }
    }

    invariant every identity in turned_down { access.sees_turned_down_spec(db, caller, identity) }
    invariant every i, line in lines {
      line.row == rows[i]
        and line.scope == scopes.get(unicode.name_key(line.row.department))
        and line.outcome == outcome_due(db, caller, lines, i)
    }

    scope = scopes.get(unicode.name_key(row.department))
    problem = problem_in(row)
    if problem is none and scope is some(place) {
      identity = identity_of(row.letters, place, row.meaning)
      outcome: Outcome = if added.has(identity) or is_already_there(db, identity) {
        :already_there
      } else if turned_down.has(identity) or access.sees_turned_down(db, caller, identity) {
        turned_down.add(identity)
        :turned_down
      } else {
        added.add(identity)
        if access.is_editor(db, caller, place) { :approved } else { :waiting }
      }

      lines.push(Line { row, scope, outcome })
    } else {
      lines.push(Line { row, scope, outcome: :problem, problem: problem else :no_such_department })
    }
  }

  lines
}

fn is_already_there(db: State, identity: Identity) -> Bool {
  claim result == is_already_there_spec(db, identity)

  db.entries.count_by(it => it.approved_or_waiting, identity) > 0
}

// The keys are from `unicode.name_key`.
fn scopes_by_name(db: State, fallback: Scope) -> Map<Text, Scope> {
  claim every _, scope in result {
    scope is :company or db.departments.row(scope.id()) is not none
  }

  var scopes = Map<Text, Scope>()
  for row in db.departments.all() {
    scopes[unicode.name_key(row.value())] = :department(row.key())
  }

  scopes[unicode.name_key(company_wide)] = :company
  if fallback is :company or db.departments.has(fallback.id()) { scopes[""] = fallback }
  scopes
}

// Extra text comes first, since the other cells may then be in the wrong columns.
fn problem_in(row: Row) -> Problem? {
  claim if result is none { says_something(row.meaning) }

  if row.has_extra_text { return :extra_text }
  if Letters.of(row.letters) is none { return :not_an_acronym }
  if row.meaning.is_empty() { return :no_meaning }
  if Expansion.of(row.meaning) is none { return :long_meaning }
  if not says_something(row.meaning) { return :empty_meaning }
  if Note.of(row.note) is none { return :long_note }
  none
}

// Only a line that will be approved can tie.
fn Line.slot(self) -> Slot? {
  if @outcome is not :approved { return none }
  slot_of(@row.letters, try @scope)
}

fn with_ties_marked(db: State, lines: [Line]) -> List<Line> {
  claim result.size == lines.size
  claim every i, line in result { line == Line { ..lines[i], is_tie: line.is_tie } }
  claim every i, line in result { line.is_tie == will_tie(db, lines, i) }

  slots = lines.map(line => line.slot())
  shared = repeats_in(slots)
  List.filled_by(lines.size, i => Line {
    ..lines[i],
    is_tie: slots[i] is some(slot) and (shared.has(slot) or has_approved(db, slot)),
  })
}

fn repeats_in(slots: [Slot?]) -> Set<Slot> {
  claim every i in 0..slots.size {
    if slots[i] is some(slot) {
      result.has(slot) == any j in 0..slots.size { j != i and slots[j] == slot }
    }
  }

  var met = Set<Slot>(), repeats = Set<Slot>()
  for done, found in slots {
    invariant every slot: Slot {
      met.has(slot) == any i in 0..done { slots[i] == slot }
    }

    invariant every slot: Slot {
      repeats.has(slot) == any i in 0..done {
        any j in 0..i { slots[i] == slot and slots[j] == slot }
      }
    }

    slot = found else continue
    if met.has(slot) { repeats.add(slot) } else { met.add(slot) }
  }

  repeats
}

fn has_approved(db: State, slot: Slot) -> Bool {
  claim result == has_approved_spec(db, slot)

  db.entries.count_by(it => it.approved_as, slot) > 0
}

// ## What the claims mean
// None of these runs. One whose name ends in _spec says what its namesake has to return.

// The first outcome that fits the line at `at`.
pub spec fn outcome_due(db: State, caller: Caller, lines: [Line], at: Int) -> Outcome {
  require 0 <= at < lines.size

  row = lines[at].row
  scope = lines[at].scope else return :problem
  if problem_in(row) is not none { return :problem }

  identity = identity_of(row.letters, scope, row.meaning)
  if is_already_there_spec(db, identity) or any j in 0..at { adds(lines[j], identity) } {
    return :already_there
  }

  if access.sees_turned_down_spec(db, caller, identity) { return :turned_down }
  if access.is_editor(db, caller, scope) { :approved } else { :waiting }
}

// Whether another meaning is approved, or will be, for the same letters and department.
spec fn will_tie(db: State, lines: [Line], at: Int) -> Bool {
  require 0 <= at < lines.size

  slot = lines[at].slot() else return false
  has_approved_spec(db, slot) or any j in 0..lines.size { j != at and lines[j].slot() == slot }
}

spec fn has_approved_spec(db: State, slot: Slot) -> Bool {
  any id: Text {
    db.entries.row(id) is some(saved)
      and saved.status is :approved
      and (key_of(saved.letters), saved.scope.id()) == slot
  }
}

pub spec fn is_already_there_spec(db: State, identity: Identity) -> Bool {
  any id: Text {
    db.entries.row(id) is some(saved)
      and saved.identity() == identity
      and saved.status is :approved | :waiting
  }
}

// Whether the meaning of each line that was to be saved is now approved or waiting.
pub spec fn are_there(db: State, lines: [Line]) -> Bool {
  every line in lines {
    if line.outcome.is_saved() and line.scope is some(scope) {
      is_already_there_spec(db, identity_of(line.row.letters, scope, line.row.meaning))
    }
  }
}

spec fn adds(line: Line, identity: Identity) -> Bool {
  line.outcome is :approved | :waiting
    and line.scope is some(scope)
    and identity_of(line.row.letters, scope, line.row.meaning) == identity
}

// What `State.rules` asks of a new meaning.
pub spec fn may_be_saved(db: State, caller: Caller, line: Line) -> Bool {
  scope = line.scope else return false
  says_something(line.row.meaning)
    and (scope is :company or db.departments.row(scope.id()) is not none)
    and (line.outcome is :waiting or access.is_editor(db, caller, scope))
}
