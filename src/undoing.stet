// Taking back a person's latest import.
import calls
import server/backend { Tx, User }
import ./access { Caller }
import ./state { Import, State }

// How many of an import's meanings an undo removes, and how many it has to leave.
pub data Tally { going: Int, staying: Int }

// What she's told before she confirms.
pub data Offer { import_id: Text, imported_at: Moment, tally: Tally }

export query offer(user: User, db: State) -> Offer? {
  caller = Caller.reading(user)
  latest = try access.latest_import(db, caller)
  going = removable_ids(db, caller, latest)
  Offer { import_id: latest.id, imported_at: latest.at, tally: tally_of(db, latest, going) }
}

// The offer needn't be just as she saw it, or an editor who was working through the queue would
// keep stopping her. It has to be for the same import, and take no more than she agreed to.
export mutation undo(edit db: State, edit tx: Tx, agreed: Offer) -> Tally {
  // Whatever she sends, only her own meanings that her own import added are touched.
  claim every id: Text {
    is_untouched(old db, db, id)
      or ((old db).imports.row(tx.user_id) is some(hers)
        and hers.entry_ids.has(id)
        and (old db).entries.row(id)?.author_id == tx.user_id)
  }

  claim db.imports.differs_only_at((old db).imports, tx.user_id)
  claim identical(db, State {
    ..old db,
    entries: db.entries,
    feedback: db.feedback,
    imports: db.imports,
  })

  claim succeeds
    == ((old db).imports.row(tx.user_id) is some(hers)
      and hers.id == agreed.import_id
      and hers.entry_ids.count(id => may_go(old db, tx, id)) <= agreed.tally.going)

  claim if succeeds and (old db).imports.row(tx.user_id) is some(hers) {
    every id: Text {
      if hers.entry_ids.has(id) and may_go(old db, tx, id) {
        db.entries.row(id) is none and db.feedback.row(id) is none
      } else {
        is_untouched(old db, db, id)
      }
    }
  }

  claim if succeeds { db.imports.row(tx.user_id) is none } else { identical(db, old db) }

  caller = Caller.writing(tx)
  latest = access.latest_import(db, caller) else fail calls.invalid(
    "Nothing was removed, since your latest import has already been undone."
  )
  if latest.id != agreed.import_id {
    fail calls.invalid("Nothing was removed, since you've imported another sheet meanwhile.")
  }

  going = removable_ids(db, caller, latest)
  if going.size > agreed.tally.going {
    fail calls.invalid("Nothing was removed, since more meanings would go than you were told.")
  }

  tally = tally_of(db, latest, going)
  for id in going {
    db.entries.remove(id)
    db.feedback.remove(id)
  }

  db.imports.remove(caller.id)
  tally
}

fn removable_ids(db: State, caller: Caller, latest: Import) -> List<Text> {
  latest.entry_ids.filter(id => {
    db.entries.get(id) is some(saved) and access.may_take_back(db, caller, saved)
  })
}

fn tally_of(db: State, latest: Import, going: [Text]) -> Tally {
  Tally {
    going: going.size,
    staying: latest.entry_ids.count(id => db.entries.has(id)) - going.size,
  }
}

// ## What the claims mean

// It's hers, and either she edits it or it has never been approved.
spec fn may_go(db: State, tx: Tx, id: Str) -> Bool {
  saved = db.entries.row(id) else return false
  saved.author_id == tx.user_id
    and (db.is_editor_of(saved.scope, tx.user_id, tx.role)
      or saved.status is not :approved | :retired)
}

spec fn is_untouched(before: State, after: State, id: Str) -> Bool {
  identical(after.entries.row(id), before.entries.row(id))
    and identical(after.feedback.row(id), before.feedback.row(id))
}
