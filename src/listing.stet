// An entry as the page is shown it.
import ../share/meanings { Scope, Wording }
import ./access { Action, Caller }
import ./account
import ./entry { Entry, Status }
import ./state { State }

// All that a decision depends on. The page passes this back in place of an id, so that nobody
// approves or removes something other than what they read.
pub data Shown {
  key id: Text,
  letters: Text,
  wording: Wording,
  scope: Scope,
  status: Status,
  decided_at: Moment?,
}

pub fn Shown.new(id: Str, saved: Entry) -> Shown {
  Entry { letters, wording, scope, status, decision, .. } = saved
  Shown { id, letters, wording, scope, status, decided_at: decision?.at }
}

pub data Listed {
  entry: Shown,
  used_by: Text,
  author: Text,
  suggested_at: Moment,
  editor: Text?,
  reason: Text?,
  actions: List<Action>,
}

pub fn of(db: State, caller: Caller, rows: [(Text, Entry)]) -> List<Listed> {
  rows.map(((id, saved)) => listed(db, caller, id, saved))
}

fn listed(db: State, caller: Caller, id: Str, saved: Entry) -> Listed {
  Listed {
    entry: Shown(id, saved),
    used_by: access.scope_name(db, saved.scope),
    author: account.name_of(db, saved.author_id),
    suggested_at: saved.suggested_at,
    editor: saved.decision.map(decision => account.name_of(db, decision.editor_id)),
    reason: access.reason_for(db, caller, id),
    actions: Action.all.filter(action => access.refusal(db, caller, saved, action) is none),
  }
}
