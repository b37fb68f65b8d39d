// Deciding several suggestions together. Each goes through the mutation that would decide it by
// itself, so a batch can do nothing and tell nothing that those can't.
import calls { CallError, Problem, Seen }
import server/backend { Tx }
import ../share/batch_size { max_batch }
import ./access { Caller }
import ./entry { Decision, Entry, Reason, Status }
import ./listing { Shown }
import ./review
import ./state { State }

// `ticked` has each suggestion as the editor saw it.
export mutation approve(edit db: State, edit tx: Tx, ticked: List<Shown>) {
  claim if succeeds { are_decided(old db, db, tx, ticked, :approved) }

  decide(edit db, edit tx, ticked, :approve)
}

export mutation decline(edit db: State, edit tx: Tx, ticked: List<Shown>, reason: Reason) {
  claim if succeeds { are_decided(old db, db, tx, ticked, :declined) }

  decide(edit db, edit tx, ticked, :decline(reason))
}

// Each was waiting for this editor just as she saw it, and now has that status in her name. Every
// other meaning and reason is as it was.
spec fn are_decided(before: State, after: State, tx: Tx, ticked: [Shown], status: Status) -> Bool {
  each_is_decided = every shown in ticked {
    before.entries.row(shown.id) is some(was)
      and was.status is :waiting
      and Shown(shown.id, was) == shown
      and before.is_editor_of(was.scope, tx.user_id, tx.role)
      and after.entries.row(shown.id)
        == Entry { ..was, status, decision: Decision { editor_id: tx.user_id, at: tx.now } }
  }

  each_is_decided and every id: Text {
    ticked.any(shown => shown.id == id)
      or (identical(after.entries.row(id), before.entries.row(id))
        and identical(after.feedback.row(id), before.feedback.row(id)))
  }
}

type Verdict = approve | decline(Reason)

spec fn Verdict.status(self) -> Status {
  if self is :approve { :approved } else { :declined }
}

// If any is refused, this fails, which undoes the rest. The failure's `others` then has a problem
// for each one that's at fault, whose `field` is its id.
fn decide(edit db: State, edit tx: Tx, ticked: [Shown], verdict: Verdict) {
  claim if succeeds { are_decided(old db, db, tx, ticked, verdict.status()) }

  // The store keeps a refusal for a while, so not every member may ask for a long one.
  access.check_may_review(db, Caller.writing(tx))

  if not (1 <= ticked.size <= max_batch) {
    fail calls.invalid("Tick from 1 to {max_batch.with_commas()} suggestions.")
  }

  var faults = List<Problem>(), is_forbidden = false
  for done, shown in ticked {
    invariant identical(db, State { ..old db, entries: db.entries, feedback: db.feedback })
    invariant if faults.is_empty() {
      are_decided(old db, db, tx, ticked[..done], verdict.status())
    }

    decide_one(edit db, edit tx, shown, verdict) catch CallError(refusal) {
      faults.push(fault_of(shown, refusal))
      if refusal.kind is :forbidden { is_forbidden = true }
    }
  }

  if not faults.is_empty() {
    fail CallError {
      kind: if is_forbidden { :forbidden } else { :invalid },
      message: if verdict is :approve { "None was approved." } else { "None was declined." },
      others: faults,
    }
  }
}

fn decide_one(edit db: State, edit tx: Tx, shown: Shown, verdict: Verdict) {
  claim identical(db, State { ..old db, entries: db.entries, feedback: db.feedback })
  claim identical(tx, old tx)
  claim if succeeds { are_decided(old db, db, tx, [shown], verdict.status()) }

  if shown.status is not :waiting { fail calls.invalid("It isn't waiting.") }

  match verdict {
    :approve => review.approve(edit db, edit tx, Seen.of(shown))
    :decline(reason) => review.turn_down(edit db, edit tx, Seen.of(shown), reason)
  }
}

// It's named as the caller sent it, since she may have no right to see what's saved.
fn fault_of(shown: Shown, refusal: CallError) -> Problem {
  why = if refusal.code == "changed_elsewhere" {
    "It has changed since you ticked it."
  } else {
    refusal.message
  }

  Problem { field: shown.id, message: "{shown.letters}, “{shown.wording.expansion}”: {why}" }
}
