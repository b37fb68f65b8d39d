// Looking things up.
import server/backend { User }
import ../share/letters { key_of }
import ../share/meanings { Meaning, Scope, company_wide, says_something }
import ./access { Caller }
import ./entry { Status }
import ./listing { Listed }
import ./state { State }

pub data Glossary { meanings: List<Meaning> = [] }

// Every approved meaning. The page takes all of them, since asking for just a memo's acronyms would
// tell the server what's in the memo. No suggestion is read here, so no number of them can stop it.
export query glossary(_: User, db: State) -> Glossary {
  spec rows = db.entries.entries()
  spec approved_ids = rows.filter(row => row.1.status is :approved).map(row => row.0)

  // Each approved meaning is given once, just as it was saved, and nothing else is.
  claim if succeeds {
    every id: Text {
      result.meanings.any(it => it.id == id) == (db.entries.row(id)?.status == Status.approved)
    }
  }

  claim if succeeds {
    every i in 0..result.meanings.size {
      every j in 0..i { result.meanings[i].id != result.meanings[j].id }
    }
  }

  // They come in the order of their ids, which is the order in which they were suggested.
  claim if succeeds { result.meanings.map(it => it.id) == approved_ids }

  claim if succeeds {
    every meaning in result.meanings { is_as_saved(meaning, db) }
  }

  // It's only refused if a meaning's department has gone, which `State.invariants` rules out.
  claim if fails {
    any row in rows {
      row.1.scope is :department(id) and db.departments.row(id) is none
    }
  }

  approved = db.entries.all_with_key(it => it.status, Status.approved.name).to_list()

  // The index and the table both go in order of id, and they have the same approved rows.
  spec found_ids = approved.map(row => row.0)
  prove found_ids.strictly_sorted((a, b) => a < b)
  prove approved_ids.strictly_sorted((a, b) => a < b)
  prove every id in found_ids { approved_ids.has(id) }
  prove every id in approved_ids { found_ids.has(id) }
  proof same_members_sorted(found_ids, approved_ids, (a, b) => a < b)

  Glossary {
    meanings: approved.map(((id, entry)) => Meaning {
      id,
      letters: entry.letters,
      expansion: entry.wording.expansion,
      note: entry.wording.note,
      scope: entry.scope,
      used_by: access.scope_name(db, entry.scope),
    }),
  }
}

spec fn is_as_saved(meaning: Meaning, db: State) -> Bool {
  saved = db.entries.row(meaning.id) else return false
  meaning.letters == saved.letters
    and meaning.expansion == saved.wording.expansion
    and meaning.note == saved.wording.note
    and meaning.scope == saved.scope
    and match saved.scope {
      :company => meaning.used_by == company_wide
      :department(id) => db.departments.row(id) == meaning.used_by
    }
}

// For each scope, the keys of the letters for which a suggestion is waiting and could be approved.
pub type Awaited = Map<Scope, Set<Text>>

// This has no limit on its size, so no screen may `await` it.
export query awaited(_: User, db: State) -> Awaited {
  // A declined or retired meaning isn't given away as one that's waiting.
  claim succeeds and every scope: Scope, key: Text {
    lists(result, scope, key) == any id: Text { is_waiting_for(db, id, scope, key) }
  }

  var found = Awaited()
  for row in db.entries.all_with_key(it => it.status, Status.waiting.name) {
    invariant every scope: Scope, key: Text {
      lists(found, scope, key) == any id: Text {
        is_waiting_for(db, id, scope, key) and _rest.rows_left().get(id) is none
      }
    }

    entry = row.value()
    prove every scope: Scope, key: Text {
      is_waiting_for(db, row.key(), scope, key)
        == (scope == entry.scope
          and key == key_of(entry.letters)
          and says_something(entry.wording.expansion))
    }

    if says_something(entry.wording.expansion) {
      found.get_or_insert(entry.scope, Set()).add(key_of(entry.letters))
    }
  }

  found
}

spec fn lists(found: Awaited, scope: Scope, key: Str) -> Bool {
  found.get(scope) is some(keys) and keys.has(key)
}

spec fn is_waiting_for(db: State, id: Str, scope: Scope, key: Str) -> Bool {
  saved = db.entries.row(id) else return false
  saved.status is :waiting
    and saved.scope == scope
    and key_of(saved.letters) == key
    and says_something(saved.wording.expansion)
}

// Gives the company-wide entries first, and then each department's.
export query look_up(user: User, db: State, letters: Text) -> List<Listed> {
  // Only its author and its editors are shown a suggestion that was declined.
  claim if succeeds {
    every listed in result {
      db.entries.row(listed.entry.id) is some(saved)
        and (saved.status is not :declined
          or saved.author_id == user.id
          or db.is_editor_of(saved.scope, user.id, user.role))
    }
  }

  caller = Caller.reading(user)
  found = listing.of(db, caller, access.entries_with_key(db, caller, key_of(letters)))
  found.sorted_by(listed => (listed.entry.scope is not :company, listed.used_by[..]))
}
