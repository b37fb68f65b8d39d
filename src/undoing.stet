// Taking back a person's latest import.
import calls
import server/backend { Tx, User }
import ./access { Caller }
import ./state { Import, State }

// How many of an import's meanings an undo removes, and how many it has to leave.
pub data Tally { going: Int, staying: Int }

// What she's told before she confirms.
pub data Offer { import_id: Text, imported_at: Moment, tally: Tally }

export query offer(user: User, db: State) -> Offer? {
  caller = Caller.reading(user)
  latest = try access.latest_import(db, caller)
  going = removable_ids(db, caller, latest)
  Offer { import_id: latest.id, imported_at: latest.at, tally: tally_of(db, latest, going) }
}

// The offer needn't be just as she saw it, or an editor who was working through the queue would
// keep stopping her. It has to be for the same import, and take no more than she agreed to.
export mutation undo(edit db: State, edit tx: Tx, agreed: Offer) -> Tally {
  caller = Caller.writing(tx)
  latest = access.latest_import(db, caller) else fail calls.invalid(
    "Nothing was removed, since your latest import has already been undone."
  )
  if latest.id != agreed.import_id {
    fail calls.invalid("Nothing was removed, since you've imported another sheet meanwhile.")
  }

  going = removable_ids(db, caller, latest)
  if going.size > agreed.tally.going {
    fail calls.invalid("Nothing was removed, since more meanings would go than you were told.")
  }

  tally = tally_of(db, latest, going)
  for id in going {
    db.entries.remove(id)
    db.feedback.remove(id)
  }

  db.imports.remove(caller.id)
  tally
}

fn removable_ids(db: State, caller: Caller, latest: Import) -> List<Text> {
  latest.entry_ids.filter(id => {
    db.entries.get(id) is some(saved) and access.may_take_back(db, caller, saved)
  })
}

fn tally_of(db: State, latest: Import, going: [Text]) -> Tally {
  Tally {
    going: going.size,
    staying: latest.entry_ids.count(id => db.entries.has(id)) - going.size,
  }
}
