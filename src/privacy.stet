// Proves that giving a meaning another reason changes no reply and no refusal, except to its author
// and its editors. Nothing calls this code. Add a function for each new query that lists entries.
import server/backend { User }
import server/private_rows { Private }
import ../share/letters { key_of }
import ./access { Caller }
import ./dictionary
import ./entry { Entry, Feedback }
import ./importing
import ./listing { Listed }
import ./review
import ./roles { Role }
import ./state { Seat, State }
import ./suggestions

pub data Secret { entry_id: Text, feedback: Feedback }

// Saves the secret and returns true, unless it's one that the user may read. This doesn't ask
// access.stet, or a mistake there would change the rule along with the code.
fn save_in_secret(edit db: State, user: User, secret: Secret) -> Bool {
  saved = db.entries.get(secret.entry_id) else return false
  is_its_editor = match saved.scope {
    :company => user.role >= Role.admin.rank()
    :department(id) => db.seats.get(user.id) == Seat { department_id: id, is_editor: true }
  }

  if is_its_editor or user.id == saved.author_id { return false }
  db.feedback.put(secret.entry_id, Private(saved.author_id, secret.feedback))
  true
}

type Outcome<T, E> = replied(T) | refused(E)

fn outcome<T, E>(reply: fn() -> T fails E) -> Outcome<T, E> {
  :replied(reply() catch refusal { return :refused(refusal) })
}

pub fn mine_keeps_secret(edit db: State, user: User, secret: Secret) -> ProofOnly<Bool>
    fails nothing {
  claim result

  before = outcome(() => suggestions.mine(user, db))
  if not save_in_secret(edit db, user, secret) { return proof_only(true) }
  after = outcome(() => suggestions.mine(user, db))
  proof_only(identical(before, after))
}

pub fn look_up_keeps_secret(
  edit db: State,
  user: User,
  secret: Secret,
  letters: Text,
) -> ProofOnly<Bool> fails nothing {
  claim result

  before = outcome(() => dictionary.look_up(user, db, letters))
  if not save_in_secret(edit db, user, secret) { return proof_only(true) }
  spec caller = Caller.reading(user)
  prove identical(
    access.entries_with_key(old db, caller, key_of(letters)),
    access.entries_with_key(db, caller, key_of(letters)),
  )
  prove every other: Text {
    access.reason_for(old db, caller, other) == access.reason_for(db, caller, other)
  }

  prove every rows: List<(Text, Entry)> {
    identical(listed_or_none(old db, caller, rows), listed_or_none(db, caller, rows))
  }

  after = outcome(() => dictionary.look_up(user, db, letters))
  proof_only(identical(before, after))
}

pub fn desk_keeps_secret(edit db: State, user: User, secret: Secret) -> ProofOnly<Bool>
    fails nothing {
  claim result

  before = outcome(() => review.desk(user, db))
  if not save_in_secret(edit db, user, secret) { return proof_only(true) }
  spec caller = Caller.reading(user)
  prove access.edited_scopes(old db, caller) == access.edited_scopes(db, caller)
  prove if access.edited_entries(old db, caller) returns earlier
      and access.edited_entries(db, caller) returns later {
    identical(earlier, later)
  }

  prove every other: Text {
    access.reason_for(old db, caller, other) == access.reason_for(db, caller, other)
  }

  prove every rows: List<(Text, Entry)> {
    identical(listed_or_none(old db, caller, rows), listed_or_none(db, caller, rows))
  }

  after = outcome(() => review.desk(user, db))

  // Replies and refusals are quicker to compare apart.
  prove (before is :replied(_)) == (after is :replied(_))
  prove if before is :replied(a) and after is :replied(b) { identical(a, b) }
  prove if before is :refused(a) and after is :refused(b) { identical(a, b) }
  proof_only(identical(before, after))
}

pub fn preview_keeps_secret(
  edit db: State,
  user: User,
  secret: Secret,
  text: Text,
  scope_id: Text,
) -> ProofOnly<Bool> fails nothing {
  claim result

  before = outcome(() => importing.preview(user, db, text, scope_id))
  if not save_in_secret(edit db, user, secret) { return proof_only(true) }
  after = outcome(() => importing.preview(user, db, text, scope_id))
  proof_only(identical(before, after))
}

// Lets a step compare two listings, though either may fail.
fn listed_or_none(db: State, caller: Caller, rows: [(Text, Entry)]) -> List<Listed>? {
  listing.of(db, caller, rows) catch _ { return none }
}
