import calls { ExportCall }
import tasks
import server/scenarios { anonymous }
import ./main { play }
import ./suggestions
import ./support/company { hired }
import ./support/entries { all_own, own, rewording, saved_by }
import ./support/queue { all_waiting, company_with_queue, faults_of }

with scenarios

fn each_decision(ticked: List<Shown>) -> ExportCall<()> {
  each(Server.batches.approve(ticked), Server.batches.decline(ticked, "No."))
}

test "just those that were ticked are decided, in the editor's name" {
  play(() => {
    firm = company_with_queue()
    firm.fay.send(Server.batches.approve(all_own(firm.ann, ["GL"])))
    firm.fay.send(Server.batches.decline(all_own(firm.ann, ["AR", "QB"]), "Not ours"))
    expect saved_by(firm.ann) == [
      "GL Finance approved Fay",
      "AR Finance declined Fay",
      "QB Finance declined Fay",
      "AE Sales waiting",
    ]
    expect firm.ann.send(Server.suggestions.mine()).map(it => it.reason else "")
      == ["", "Not ours", "Not ours", ""]
  })
}

test "one suggestion of another department's stops them all" {
  play(() => {
    firm = company_with_queue()
    call = each_decision(all_own(firm.ann, ["GL", "AE"]))
    expect faults_of(firm.fay, call) == ["AE, “Account executive”: Only its own editor can decide."]
    for caller in [firm.fay, firm.sam, firm.ann, firm.admin] {
      expect caller.send(call) fails e and e.kind is :forbidden
    }

    expect faults_of(firm.ann, call).is_empty()
    expect anonymous().send(call) fails e and e.kind is :signed_out
    expect saved_by(firm.ann) == all_waiting
  })
}

test "each one that has changed or gone is named, and none is decided" {
  play(() => {
    firm = company_with_queue()
    ticked = all_own(firm.ann, ["GL", "AR", "QB"])
    _ = firm.ann.send(rewording(own(firm.ann, "AR"), "Accounts receivable"))
    firm.ann.send(Server.suggestions.remove(Seen.of(ticked[2])))
    expect faults_of(firm.fay, each_decision(ticked)) == [
      "AR, “Annual report”: It has changed since you ticked it.",
      "QB, “Quarterly bonus”: That meaning has been removed.",
    ]
    expect saved_by(firm.ann) == ["GL Finance waiting", "AR Finance waiting", "AE Sales waiting"]
  })
}

test "declining together never retires a meaning" {
  play(() => {
    firm = company_with_queue()
    stale = all_own(firm.ann, ["GL", "AR"])
    firm.fay.send(Server.review.approve(Seen.of(stale[0])))
    (ticked, why) = each(
      (stale, "It has changed since you ticked it."),
      (all_own(firm.ann, ["GL", "AR"]), "It isn't waiting."),
    )
    expect faults_of(firm.fay, Server.batches.decline(ticked, "No."))
      == ["GL, “General ledger”: {why}"]
    expect saved_by(firm.ann)[..2] == ["GL Finance approved Fay", "AR Finance waiting"]
  })
}

test "a refusal tells nothing of a suggestion that was declined out of her sight" {
  play(() => {
    firm = company_with_queue()
    seen = own(firm.ann, "AE")
    if each(true, false) {
      firm.sam.send(Server.review.turn_down(Seen.of(seen), "No."))
    } else {
      firm.ann.send(Server.suggestions.remove(Seen.of(seen)))
    }

    expect faults_of(firm.fay, each_decision([Shown { ..seen, letters: "XX" }]))
      == ["XX, “Account executive”: That meaning has been removed."]
  })
}

test "a batch has from 1 to 5,000 suggestions" {
  play(() => {
    firm = company_with_queue()
    ticked = List.filled(each(0, 5_001), own(firm.ann, "GL"))
    expect firm.fay.send(Server.batches.approve(ticked)) fails e
      and e.message == "Tick from 1 to 5,000 suggestions."
  })
}

test "when two editors' batches overlap, one stands whole and the other not at all" {
  play(() => {
    firm = company_with_queue()
    editors = [firm.fay, hired(firm.admin, "Flo", firm.finance, is_editor: true)]
    decisions = [
      Server.batches.approve(all_own(firm.ann, ["GL", "AR"])),
      Server.batches.decline(all_own(firm.ann, ["AR", "QB"]).reversed(), "No."),
    ]
    simulate(only: [], () => {
      worked = tasks.map_index(2, i => editors[i].post_call(decisions[i]).status() == 200)
      expect worked[0] != worked[1]
      expect all_own(firm.ann, ["GL", "AR", "QB"]).map(it => it.status.name).join(" ")
        == if worked[0] { "approved approved waiting" } else { "waiting declined declined" }
    })
  })
}
