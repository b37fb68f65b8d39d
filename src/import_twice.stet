// Proves that importing the same sheet twice in a row adds nothing the second time. Nothing calls
// this code.
import calls { Seen }
import server/backend { Tx, User }
import ./access { Caller, sees_turned_down_spec }
import ./entry { Identity }
import ./import_plan { Line, are_there, is_already_there_spec, outcome_due }
import ./importing
import ./state { State }

pub fn second_import_adds_nothing(
  edit db: State,
  edit tx: Tx,
  user: User,
  text: Text,
  scope_id: Text,
) -> ProofOnly<Bool> fails nothing {
  claim result

  first = importing.preview(user, db, text, scope_id) catch _ { return proof_only(true) }
  importing.confirm(edit db, edit tx, Seen.of(first.lines), scope_id) catch _ {
    return proof_only(true)
  }

  spec caller = Caller.reading(user)
  prove every identity: Identity {
    if is_already_there_spec(old db, identity) { is_already_there_spec(db, identity) }
  }

  prove every identity: Identity {
    if sees_turned_down_spec(old db, caller, identity) {
      sees_turned_down_spec(db, caller, identity)
    }
  }

  second = importing.preview(user, db, text, scope_id) catch _ { return proof_only(false) }
  prove second.lines.size == first.lines.size
  prove every i, line in second.lines {
    line.row == first.lines[i].row and line.scope == first.lines[i].scope
  }

  prove every i in 0..second.lines.size { not second.lines[i].outcome.is_saved() } by {
    stays_out(old db, db, caller, first.lines, second.lines, i)
  }

  proof_only(second.lines.all(line => not line.outcome.is_saved()))
}

// Whatever the first import did with a row, the second leaves it out.
proof fn stays_out(
  before: State,
  after: State,
  caller: Caller,
  first: [Line],
  second: [Line],
  at: Int,
) {
  require 0 <= at < first.size and second.size == first.size
  require first[at].row == second[at].row and first[at].scope == second[at].scope
  require first[at].outcome == outcome_due(before, caller, first, at)
  require second[at].outcome == outcome_due(after, caller, second, at)
  require every identity: Identity {
    if is_already_there_spec(before, identity) { is_already_there_spec(after, identity) }
  }

  require every identity: Identity {
    if sees_turned_down_spec(before, caller, identity) {
      sees_turned_down_spec(after, caller, identity)
    }
  }

  require are_there(after, first)
  claim not second[at].outcome.is_saved()
}
