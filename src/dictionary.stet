// Looking things up.
import server/backend { User }
import ../share/letters { key_of }
import ../share/meanings { Meaning }
import ./access { Caller }
import ./listing { Listed }
import ./state { State }

// `awaited` has the keys of the letters for which a suggestion is waiting.
pub data Glossary { meanings: List<Meaning> = [], awaited: List<Text> = [] }

// Every approved meaning. The page takes all of them, since asking for just a memo's acronyms would
// tell the server what's in the memo.
export query glossary(_: User, db: State) -> Glossary {
  var glossary = Glossary {}
  for (id, entry) in access.current_entries(db) {
    if entry.status is :approved {
      glossary.meanings.push(Meaning {
        id,
        letters: entry.letters,
        expansion: entry.wording.expansion,
        note: entry.wording.note,
        scope: entry.scope,
        used_by: access.scope_name(db, entry.scope),
      })
    } else {
      glossary.awaited.push(key_of(entry.letters))
    }
  }

  glossary
}

// Gives the company-wide entries first, and then each department's.
export query look_up(user: User, db: State, letters: Text) -> List<Listed> {
  caller = Caller.reading(user)
  found = listing.of(db, caller, access.entries_with_key(db, caller, key_of(letters)))
  found.sorted_by(listed => (listed.entry.scope is not :company, listed.used_by[..]))
}
