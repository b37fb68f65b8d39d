import tasks
import test_tabs { css, role }
import server/scenarios { anonymous, becomes_true, wait }
import ./dictionary
import ./main { play }
import ./people
import ./support/accounts { id_of }
import ./support/company { Company, hired, seat }
import ./support/entries { newest, rewording, suggested }

with scenarios

test "an editor sees only her own department's suggestions, and works through them" with test_tabs {
  play(() => {
    firm = Company()
    _ = suggested(firm.ann, "PO", "Purchase order", firm.finance)
    _ = suggested(firm.ann, "AE", "Account executive", firm.sales)
    _ = suggested(firm.ann, "GL", "Good luck", firm.finance)
    (ann, fay) = (firm.ann.open_tab("/suggestions"), firm.fay.open_tab("/review"))
    expect fay.texts(css(".entry h3")) == ["PO Purchase order", "GL Good luck"]
    expect fay.texts(css("nav .badge")) == ["2"]

    fay.click("Approve Purchase order for Finance")
    expect fay.texts(css("nav .badge")) == ["1"] and fay.is_visible("Waiting (1)")
    fay.click("Decline Good luck for Finance")
    fay.type("Reason", "We never write that.")
    fay.click("Decline it")
    expect fay.is_visible("Nothing is waiting for you.")
    fay.click("Recently decided")
    expect fay.texts(css(".entry .status")) == ["Declined", "Approved"]
    expect becomes_true(
      5s,
      () => ann.texts(css(".entry .status")) == ["Declined", "Waiting", "Approved"],
    )
  })
}

test "the latest twenty decisions are listed, newest first" with test_tabs {
  play(() => {
    firm = Company()
    for n in 1..=21 {
      entry = suggested(firm.ann, "GL", "Item {n}", firm.finance)
      wait(1m)
      firm.fay.send(Server.review.approve(Seen.of(entry)))
    }

    tab = firm.fay.open_tab("/review")
    tab.click("Recently decided")
    expect tab.texts(css(".entry h3")) == List.filled_by(20, i => "GL Item {21 - i}")
  })
}

test "an editor is told what a suggestion would tie with or override" with test_tabs {
  play(() => {
    firm = Company()
    _ = suggested(firm.admin, "PR", "Public relations", "company")
    _ = suggested(firm.sam, "PR", "Price review", firm.sales)
    _ = suggested(firm.fay, "PR", "Payroll", firm.finance)
    _ = suggested(firm.ann, "PR", "Press release", "company")
    _ = suggested(firm.ann, "PR", "Purchase request", firm.finance)
    expect firm.fay.open_tab("/review").texts(css(".effect")) == [
      "If you approve it, memos will show it side by side with “Payroll”.",
      "In memos from Finance, it will come before the company-wide “Public relations”.",
    ]
  })
}

test "a company-wide suggestion overrides nothing, and the same words are no rival" {
  play(() => {
    firm = Company()
    _ = suggested(firm.admin, "P.R.", "Public relations", "company")
    _ = suggested(firm.ann, "PRs", "Press release", "company")
    _ = suggested(firm.ann, "PR", "public-relations", firm.finance)
    (for_company, for_finance) =
      (firm.admin.send(Server.review.desk()).waiting, firm.fay.send(Server.review.desk()).waiting)
    expect for_company[0].ties_with == Rivals { named: ["Public relations"] }
    expect for_company[0].overrides == Rivals {}
    expect for_finance[0].ties_with == Rivals {} and for_finance[0].overrides == Rivals {}
  })
}

test "three rivals of each kind are named, and the rest are counted" with test_tabs {
  play(() => {
    firm = Company()
    for n in 1..=5 {
      _ = suggested(firm.fay, "PR", "Ours {n}", firm.finance)
      _ = suggested(firm.admin, "PR", "Shared {n}", "company")
    }

    // The same words are neither named nor counted, whether they come first or last.
    (same, first) = each((1, 2), (5, 1))
    _ = suggested(firm.ann, "PR", "shared-{same}", firm.finance)
    expect firm.fay.open_tab("/review").texts(css(".effect")) == [
      "If you approve it, memos will show it side by side with “Ours 1”.",
      "If you approve it, memos will show it side by side with “Ours 2”.",
      "If you approve it, memos will show it side by side with “Ours 3”.",
      "The same goes for 2 others.",
      "In memos from Finance, it will come before the company-wide “Shared {first}”.",
      "In memos from Finance, it will come before the company-wide “Shared {first + 1}”.",
      "In memos from Finance, it will come before the company-wide “Shared {first + 2}”.",
      "The same goes for 1 other.",
    ]
  })
}

test "a member isn't offered the queue, and can't open it" with test_tabs {
  play(() => {
    tab = Company().ann.open_tab("/suggestions")
    expect not tab.is_visible(role(:link, "Review"))
    tab.visit("/review")
    expect tab.is_visible("Only editors review suggestions.")
  })
}

test "nobody but Finance's editor decides for Finance, whatever they claim to have seen" {
  play(() => {
    firm = Company()
    entry = suggested(firm.ann, "PO", "Purchase order", firm.finance)
    for shown in [copy entry, Shown { ..entry, scope: :department(firm.sales) }] {
      for other in [firm.ann, firm.sam, firm.admin] {
        expect other.send(Server.review.approve(Seen.of(shown))) fails e and e.kind is :forbidden
        expect other.send(Server.review.turn_down(Seen.of(shown), "No.")) fails e
          and e.kind is :forbidden
      }
    }

    expect anonymous().send(Server.review.approve(Seen.of(entry))) fails e and e.kind is :signed_out
    expect newest(firm.ann).entry.status is :waiting
  })
}

test "only an admin approves a company-wide meaning" {
  play(() => {
    firm = Company()
    approval =
      Server.review.approve(Seen.of(suggested(firm.fay, "HR", "Human resources", "company")))
    expect firm.fay.send(approval) fails e and e.kind is :forbidden
    firm.admin.send(approval)
    expect newest(firm.fay).editor == "Admin"
  })
}

test "when two editors decide at once, one decision stands and the other is refused" {
  play(() => {
    firm = Company()
    editors = [firm.fay, hired(firm.admin, "Flo", firm.finance, is_editor: true)]
    seen = Seen.of(suggested(firm.ann, "PO", "Purchase order", firm.finance))
    decisions = [Server.review.approve(seen), Server.review.turn_down(seen, "No.")]
    simulate(only: [], () => {
      worked = tasks.map_index(2, i => editors[i].post_call(decisions[i]).status() == 200)
      expect worked[0] != worked[1]
      expect newest(firm.ann).entry.status == if worked[0] { :approved } else { :declined }
    })
  })
}

test "an author is told why, until the editor changes her mind" with test_tabs {
  play(() => {
    firm = Company()
    entry = suggested(firm.ann, "PO", "Purchase order", firm.finance)
    firm.fay.send(Server.review.turn_down(Seen.of(entry), "Too obvious."))
    ann = firm.ann.open_tab("/suggestions")
    expect ann.texts(css(".reason")) == ["Fay: “Too obvious.”"]

    firm.fay.open_tab("/review?tray=decided").click("Approve Purchase order for Finance")
    expect becomes_true(5s, () => ann.texts(css(".entry .status")) == ["Approved"])
    expect ann.count(css(".reason")) == 0
  })
}

test "a retired meaning can't come back beside its replacement" {
  play(() => {
    firm = Company()
    entry = suggested(firm.fay, "PO", "Purchase order", firm.finance)
    firm.fay.send(Server.review.turn_down(Seen.of(entry), "Out of date."))
    retired = newest(firm.fay).entry
    expect retired.status is :retired

    _ = suggested(firm.fay, "PO", "Purchase order", firm.finance)
    expect firm.fay.send(Server.review.approve(Seen.of(retired))) fails e
      and e.message == "That meaning of PO has already been approved (Finance)."
  })
}

test "an approval that arrives after its editor has been moved is refused" with test_tabs {
  play(() => {
    firm = Company()
    _ = suggested(firm.ann, "PO", "Purchase order", firm.finance)
    tab = firm.fay.open_tab("/review")
    tab.set_network(:late_request(2s))
    tab.click("Approve Purchase order for Finance")

    seat(firm.admin, "Fay", firm.sales, is_editor: true)
    expect becomes_true(5s, () => tab.is_visible("Only its own editor can decide."))
    expect newest(firm.ann).entry.status is :waiting
  })
}

// src/access.tests can't try a leaver with other people's ids, since it finds none that worked.
test "an editor who has left can't use what she had open" {
  play(() => {
    firm = Company()
    _ = suggested(firm.ann, "PO", "Purchase order", firm.finance)
    entry = firm.fay.send(Server.review.desk()).waiting[0].listed.entry
    has_left = each(false, true)
    if has_left {
      firm.admin.send(Server.people.set_disabled(id_of(firm.admin, "Fay"), true))
    }

    reply = match each("approve", "decline", "reword", "read") {
      "approve" => firm.fay.post_call(Server.review.approve(Seen.of(entry)))
      "decline" => firm.fay.post_call(Server.review.turn_down(Seen.of(entry), "No."))
      "reword" => firm.fay.post_call(rewording(entry, "Purchase order"))
      else => firm.fay.post_call(Server.dictionary.look_up("PO"))
    }

    expect reply.status() == if has_left { 401 } else { 200 }
  })
}
