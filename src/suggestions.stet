// Suggesting a meaning, and following what becomes of it.
import calls { Edit, Seen }
import server/backend { Tx, User }
import ../share/letters { Letters }
import ../share/meanings { Scope, Wording, says_nothing_message, says_something }
import ./access { Caller }
import ./entry { Entry }
import ./listing { Listed, Shown }
import ./state { State, max_entries_per_author }

// Gives the newest first.
export query mine(user: User, db: State) -> List<Listed> {
  own = db.entries.all_with_key(it => it.author, user.id).reversed()
  listing.of(db, Caller.reading(user), own.to_list())
}

// Makes an entry for each scope, and returns the names of those whose editors have yet to decide.
export mutation add(
  edit db: State,
  edit tx: Tx,
  letters: Letters,
  wording: Wording,
  scope_ids: List<Text>,
) -> List<Text> {
  if scope_ids.is_empty() {
    fail calls.invalid("Choose who uses this meaning.", field: "scope_ids")
  }

  var undecided = List<Text>()
  for scope_id in scope_ids {
    scope = Scope.from_id(scope_id)
    name = access.scope_name(db, scope)
    var entry = Entry {
      letters: letters.trim(),
      wording: wording.trimmed(),
      scope,
      author_id: tx.user_id,
      suggested_at: tx.now,
    }

    if access.is_editor(db, Caller.writing(tx), scope) {
      entry.decide(:approved, tx)
    } else {
      undecided.push(name)
    }

    id = tx.new_id()
    check_says_something(entry)
    check_not_duplicate(db, id, entry)
    db.entries.insert(id, entry)
  }

  if db.entries.count_by(it => it.author, tx.user_id) > max_entries_per_author {
    most = max_entries_per_author.with_commas()
    fail calls.invalid("One person can suggest at most {most} meanings.")
  }

  undecided
}

// A declined suggestion goes back to its editor when its author rewords it.
export mutation reword(edit db: State, edit tx: Tx, id: Text, change: Edit<Wording>) -> Wording {
  var entry = access.entry_for(db, Caller.writing(tx), id, :reword)
  entry.wording = change.over(entry.wording).trimmed()
  if entry.status is :approved { entry.decide(:approved, tx) } else { entry.reopen() }
  check_says_something(entry)
  check_not_duplicate(db, id, entry)
  db.entries.put(id, entry)
  db.feedback.remove(id)
  entry.wording
}

export mutation remove(edit db: State, edit tx: Tx, seen: Seen<Shown>) {
  id = seen.value.id
  entry = access.entry_for(db, Caller.writing(tx), id, :remove)
  seen.check_unchanged(Shown(id, entry))
  db.entries.remove(id)
  db.feedback.remove(id)
}

pub fn check_says_something(entry: Entry) {
  if not says_something(entry.wording.expansion) {
    fail calls.invalid(says_nothing_message, field: "expansion")
  }
}

pub fn check_not_duplicate(db: State, id: Str, entry: Entry) {
  alike = db.entries.all_with_key(it => it.approved_or_waiting, entry.identity()).to_list()
  (_, twin) = alike.first_where(((other_id, _)) => other_id != id) else return

  progress = if twin.status is :approved { "approved" } else { "suggested" }
  name = access.scope_name(db, entry.scope)
  fail calls.invalid("That meaning of {twin.letters} has already been {progress} ({name}).")
}
