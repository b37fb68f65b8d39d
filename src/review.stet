// An editor's queue, and her decisions.
import calls { Seen }
import server/backend { Tx, User }
import server/private_rows { Private }
import ../share/meanings { Scope, meaning_key }
import ../share/shortlist { Shortlist }
import ./access { Caller }
import ./account
import ./entry { Entry, Feedback, Reason, Slot, slot_of }
import ./listing { Listed, Shown }
import ./state { State }
import ./suggestions

// A waiting suggestion, with the approved meanings that it would compete with.
pub data Proposal { listed: Listed, ties_with: Rivals, overrides: Rivals }

// Only the first few are named, or a queue would grow as its suggestions times their rivals.
pub type Rivals = Shortlist<Text>

const most_named = 3

// Someone who has suggestions in the queue. Two of them may have the same name.
pub data Author { name: Text, waiting_ids: List<Text> }

pub data Desk {
  scope_names: List<Text>,
  waiting: List<Proposal>,
  authors: List<Author>,
  decided: List<Listed>,
}

const recent_decisions = 20

export query waiting_count(user: User, db: State) -> Int {
  scopes = access.edited_scopes(db, Caller.reading(user))
  scopes.sum(scope => Int(db.entries.count_by(it => it.waiting_in, scope.id())))
}

export query desk(user: User, db: State) -> Desk {
  caller = Caller.reading(user)
  rows = access.edited_entries(db, caller)
  waiting = rows.filter(row => row.1.status is :waiting).sorted_by(row => row.1.suggested_at)
  var decided = rows.filter(row => row.1.status is not :waiting)
  decided.sort_by(row => row.1.decision?.at else row.1.suggested_at)
  decided.reverse()
  decided.truncate(recent_decisions)
  scopes = access.edited_scopes(db, caller)
  approved = approved_for(db, scopes)
  Desk {
    scope_names: scopes.map(scope => access.scope_name(db, scope)),
    waiting: listing.of(db, caller, waiting).map(listed => with_rivals(listed, approved)),
    authors: authors_of(db, waiting),
    decided: listing.of(db, caller, decided),
  }
}

fn authors_of(db: State, rows: [(Text, Entry)]) -> List<Author> {
  var ids_by_author = Map<Text, List<Text>>()
  for (id, saved) in rows { ids_by_author.get_or_insert(saved.author_id, []).push(id) }
  ids_by_author.map((author_id, ids) => Author {
    name: account.name_of(db, author_id),
    waiting_ids: ids,
  })
}

// Approved expansions, by their slot and then by their own key.
type Approved = Map<Slot, Map<Text, Text>>

// Covers these scopes and the company. It's gathered once, since many suggestions may share
// letters.
fn approved_for(db: State, scopes: [Scope]) -> Approved {
  var approved = Approved()
  for scope_id in Set.of(scopes.map(scope => scope.id()) + [Scope.company.id()]) {
    for saved in db.entries.all_with_key(it => it.scope, scope_id).values() {
      if saved.status is not :approved { continue }
      edit expansions = approved.get_or_insert(slot_of(saved.letters, saved.scope), Map())
      expansions[meaning_key(saved.wording.expansion)] = saved.wording.expansion
    }
  }

  approved
}

fn with_rivals(listed: Listed, approved: Approved) -> Proposal {
  entry = listed.entry
  Proposal {
    listed,
    ties_with: rivals_in(entry.scope, entry, approved),
    overrides: if entry.scope is :company {
      Rivals {}
    } else {
      rivals_in(:company, entry, approved)
    },
  }
}

fn rivals_in(scope: Scope, entry: Shown, approved: Approved) -> Rivals {
  expansions = approved.get(slot_of(entry.letters, scope)) else return Rivals {}
  own_key = meaning_key(entry.wording.expansion)
  var named = List<Text>()
  for key, expansion in expansions {
    if named.size == most_named { break }
    if key != own_key { named.push(expansion) }
  }

  total = if expansions.has(own_key) { expansions.size - 1 } else { expansions.size }
  shortlist.of(named, total)
}

// This also brings back a meaning that was declined or retired.
export mutation approve(edit db: State, edit tx: Tx, seen: Seen<Shown>) {
  id = seen.value.id
  var entry = access.entry_for(db, Caller.writing(tx), id, :approve)
  seen.check_unchanged(Shown(id, entry))
  suggestions.check_says_something(entry)
  suggestions.check_not_duplicate(db, id, entry)
  entry.decide(:approved, tx)
  db.feedback.remove(id)
  db.entries.put(id, entry)
}

// Declines a suggestion, or retires a meaning that had been approved.
export mutation turn_down(edit db: State, edit tx: Tx, seen: Seen<Shown>, reason: Reason) {
  id = seen.value.id
  var entry = access.entry_for(db, Caller.writing(tx), id, :turn_down)
  seen.check_unchanged(Shown(id, entry))
  entry.decide(if entry.status is :approved { :retired } else { :declined }, tx)
  db.feedback.put(id, Private(entry.author_id, Feedback { reason }))
  db.entries.put(id, entry)
}
