// The dictionary's saved rows. A meaning has an entry for each department that uses it, so that
// whatever one department's editor does to hers can't touch another's.
import server/saved_state { Tx }
import server/store
import ../share/letters { key_of }
import ../share/meanings { Scope, Wording, meaning_key }

pub type Status = waiting | approved | declined | retired

pub fn Status.is_turned_down(self) -> Bool { self is :declined | :retired }

// Who gave an entry its status, and when.
pub data Decision { editor_id: Text, at: Moment }

pub type Reason = Text
  where not it.is_blank() and it.char_count() <= 400, "Give a reason, in up to 400 characters."

// What an editor tells the author of a meaning that she turns down.
pub data Feedback { reason: Reason }

pub data Entry {
  // Earlier releases saved some that aren't `Letters`, so `State.rules` checks new ones.
  letters: Text,
  wording: Wording,
  scope: Scope,
  author_id: Text,
  suggested_at: Moment,
  status: Status = :waiting,
  decision: Decision? = none,
}

pub fn Entry.decide(edit self, status: Status, tx: Tx) {
  @status = status
  @decision = Decision { editor_id: tx.user_id, at: tx.now }
}

pub fn Entry.reopen(edit self) {
  @status = :waiting
  @decision = none
}

// What makes one entry a duplicate of another.
pub type Identity = (Text, Text, Text)

pub fn identity_of(letters: Str, scope: Scope, expansion: Str) -> Identity {
  (key_of(letters), scope.id(), meaning_key(expansion))
}

pub fn Entry.identity(self) -> Identity { identity_of(@letters, @scope, @wording.expansion) }

// Letters within a department, or within the company: their key and the scope's id. Approved
// meanings tie if they have the same slot.
pub type Slot = (Text, Text)

pub fn slot_of(letters: Str, scope: Scope) -> Slot { (key_of(letters), scope.id()) }

pub data EntryIndexes {
  letters: store.Index<Text>,
  scope: store.Index<Text>,
  status: store.Index<Text>,
  approved_in: store.Index<Text>,
  waiting_in: store.Index<Text>,
  waiting_from: store.Index<Text>,
  author: store.Index<Text>,
  approved_or_waiting: store.Index<Identity>,
  turned_down: store.Index<Identity>,
  approved_as: store.Index<Slot>,
}

pub EntryIndexes is store.Indexes<Text, Entry> {
  fn add_keys(edit self, _id: Text, entry: Entry) {
    @letters.add(key_of(entry.letters))
    @scope.add(entry.scope.id())
    @status.add(entry.status.name)
    if entry.status is :approved { @approved_in.add(entry.scope.id()) }
    if entry.status is :waiting { @waiting_in.add(entry.scope.id()) }
    if entry.status is :waiting { @waiting_from.add(entry.author_id) }
    @author.add(entry.author_id)
    if not entry.status.is_turned_down() { @approved_or_waiting.add(entry.identity()) }
    if entry.status.is_turned_down() { @turned_down.add(entry.identity()) }
    if entry.status is :approved { @approved_as.add(slot_of(entry.letters, entry.scope)) }
  }
}
