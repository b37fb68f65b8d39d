// Looking things up.
import server/backend { User }
import ../share/letters { key_of }
import ../share/meanings { Meaning, company_wide }
import ./access { Caller, with_status }
import ./listing { Listed }
import ./state { State }

// `awaited` has the keys of the letters for which a suggestion is waiting.
pub data Glossary { meanings: List<Meaning> = [], awaited: List<Text> = [] }

// Every approved meaning. The page takes all of them, since asking for just a memo's acronyms would
// tell the server what's in the memo.
export query glossary(_: User, db: State) -> Glossary {
  spec rows = db.entries.entries()

  // Each approved meaning is given once, just as it was saved, and nothing else is.
  claim if succeeds {
    result.meanings.map(it => it.id) == with_status(rows, :approved).map(row => row.0)
  }

  claim if succeeds {
    every meaning in result.meanings { is_as_saved(meaning, db) }
  }

  // A declined or retired meaning isn't given away as one that's waiting.
  claim if succeeds {
    result.awaited == with_status(rows, :waiting).map(row => key_of(row.1.letters))
  }

  // It's only refused if a meaning's department has gone, which `State.invariants` rules out.
  claim if fails {
    any row in rows {
      row.1.scope is :department(id) and db.departments.row(id) is none
    }
  }

  var glossary = Glossary {}
  current = access.current_entries(db)
  for done, (id, entry) in current {
    invariant glossary.meanings.map(it => it.id)
      == with_status(current[..done], :approved).map(row => row.0)
    invariant glossary.awaited
      == with_status(current[..done], :waiting).map(row => key_of(row.1.letters))

    if entry.status is :approved {
      glossary.meanings.push(Meaning {
        id,
        letters: entry.letters,
        expansion: entry.wording.expansion,
        note: entry.wording.note,
        scope: entry.scope,
        used_by: access.scope_name(db, entry.scope),
      })
    } else {
      glossary.awaited.push(key_of(entry.letters))
    }
  }

  glossary
}

spec fn is_as_saved(meaning: Meaning, db: State) -> Bool {
  saved = db.entries.row(meaning.id) else return false
  meaning.letters == saved.letters
    and meaning.expansion == saved.wording.expansion
    and meaning.note == saved.wording.note
    and meaning.scope == saved.scope
    and match saved.scope {
      :company => meaning.used_by == company_wide
      :department(id) => db.departments.row(id) == meaning.used_by
    }
}

// Gives the company-wide entries first, and then each department's.
export query look_up(user: User, db: State, letters: Text) -> List<Listed> {
  // Only its author and its editors are shown a suggestion that was declined.
  claim if succeeds {
    every listed in result {
      db.entries.row(listed.entry.id) is some(saved)
        and (saved.status is not :declined
          or saved.author_id == user.id
          or db.is_editor_of(saved.scope, user.id, user.role))
    }
  }

  caller = Caller.reading(user)
  found = listing.of(db, caller, access.entries_with_key(db, caller, key_of(letters)))
  found.sorted_by(listed => (listed.entry.scope is not :company, listed.used_by[..]))
}
