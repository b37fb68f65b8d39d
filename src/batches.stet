// Deciding several suggestions together. Each goes through the mutation that would decide it by
// itself, so a batch can do nothing and tell nothing that those can't.
import calls { CallError, Problem, Seen }
import server/backend { Tx }
import ../share/batch_size { max_batch }
import ./entry { Reason }
import ./listing { Shown }
import ./review
import ./state { State }

// `ticked` has each suggestion as the editor saw it.
export mutation approve(edit db: State, edit tx: Tx, ticked: List<Shown>) {
  decide(edit db, edit tx, ticked, :approve)
}

export mutation decline(edit db: State, edit tx: Tx, ticked: List<Shown>, reason: Reason) {
  decide(edit db, edit tx, ticked, :decline(reason))
}

type Verdict = approve | decline(Reason)

// If any is refused, this fails, which undoes the rest. The failure's `others` then has a problem
// for each one that's at fault, whose `field` is its id.
fn decide(edit db: State, edit tx: Tx, ticked: [Shown], verdict: Verdict) {
  if not (1 <= ticked.size <= max_batch) {
    fail calls.invalid("Tick from 1 to {max_batch.with_commas()} suggestions.")
  }

  var faults = List<Problem>(), is_forbidden = false
  for shown in ticked {
    decide_one(edit db, edit tx, shown, verdict) catch CallError(refusal) {
      faults.push(fault_of(shown, refusal))
      if refusal.kind is :forbidden { is_forbidden = true }
    }
  }

  if not faults.is_empty() {
    fail CallError {
      kind: if is_forbidden { :forbidden } else { :invalid },
      message: if verdict is :approve { "None was approved." } else { "None was declined." },
      others: faults,
    }
  }
}

fn decide_one(edit db: State, edit tx: Tx, shown: Shown, verdict: Verdict) {
  if shown.status is not :waiting { fail calls.invalid("It isn't waiting.") }

  match verdict {
    :approve => review.approve(edit db, edit tx, Seen.of(shown))
    :decline(reason) => review.turn_down(edit db, edit tx, Seen.of(shown), reason)
  }
}

// It's named as the caller sent it, since she may have no right to see what's saved.
fn fault_of(shown: Shown, refusal: CallError) -> Problem {
  why = if refusal.code == "changed_elsewhere" {
    "It has changed since you ticked it."
  } else {
    refusal.message
  }

  Problem { field: shown.id, message: "{shown.letters}, “{shown.wording.expansion}”: {why}" }
}
