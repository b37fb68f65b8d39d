import tasks
import test_tabs { css, role }
import server/scenarios { anonymous, kill, start, wait }
import ./main { play }
import ./review
import ./support/company { Company }
import ./support/entries { fill_in, newest, rewording, suggested, suggestion }

with scenarios

test "a suggestion waits for each department, except one that its author edits" with test_tabs {
  play(() => {
    tab = Company().fay.open_tab("/suggestions")
    fill_in(tab, " PO ", "Purchase order ", ["Finance", "Sales", "Company-wide"])
    tab.click("Suggest")
    expect tab.is_visible("Sent for approval: Sales, Company-wide.")
    expect tab.texts(css(".entry h3"))
      == ["PO Purchase order", "PO Purchase order", "PO Purchase order"]
    expect tab.texts(css(".entry .badge")) == ["Company-wide", "Sales", "Finance"]
    expect tab.texts(css(".entry .status")) == ["Waiting", "Waiting", "Approved"]
  })
}

test "a mistake is explained, and what was typed stays" with test_tabs {
  play(() => {
    tab = Company().ann.open_tab("/suggestions")
    fill_in(tab, "po", "Purchase order", [])
    tab.click("Suggest")
    expect tab.is_visible("Enter one acronym with its capitals, such as PO, P&L, SaaS or Q3.")
    tab.type("Letters", "PO")
    tab.click("Suggest")
    expect tab.is_visible("Choose who uses this meaning.")
    expect tab.value("Stands for") == "Purchase order"
  })
}

test "a suggestion is saved once whatever the network does, and outlasts a crash" with test_tabs {
  play(() => {
    firm = Company()
    tab = firm.ann.open_tab("/suggestions")
    fill_in(tab, "PO", "Purchase order", ["Finance"])
    tab.set_network(each(:lost_request(1), :lost_reply(1)))
    tab.click("Suggest")
    wait(45s)
    expect not tab.is_visible(role(:button, "Suggest")) and tab.count(css(".entry")) == 1

    kill()
    start([])
    expect firm.ann.send(Server.suggestions.mine()).size == 1
  })
}

test "if one department refuses a suggestion, none of it is saved" {
  play(() => {
    firm = Company()
    _ = firm.fay.send(suggestion("PO", "Purchase order", [firm.finance]))
    expect firm.ann.send(suggestion("P.O.", "purchase-ORDER", [firm.sales, firm.finance])) fails e
      and e.message == "That meaning of PO has already been approved (Finance)."
    expect firm.ann.send(suggestion("PO", "Post office", [firm.sales, "gone"])) fails e
      and e.message == "That department has been removed."
    expect firm.ann.send(Server.suggestions.mine()).is_empty()
  })
}

test "of three people who suggest the same thing at once, one succeeds" {
  play(() => {
    firm = Company()
    (people, call) =
      ([firm.ann, firm.sam, firm.fay], suggestion("PO", "Purchase order", [firm.finance]))
    simulate(only: [], () => {
      replies = tasks.map_index(3, i => people[i].post_call(call))
      expect replies.count(reply => reply.status() == 200) == 1
      expect replies.count(reply => reply.contains("has already been")) == 2
    })
  })
}

test "a stranger can't suggest anything" {
  play(() => {
    expect anonymous().send(suggestion("PO", "Spam", ["company"])) fails e and e.kind is :signed_out
  })
}

test "an author rewords a declined suggestion, and then withdraws it" with test_tabs {
  play(() => {
    firm = Company()
    entry = suggested(firm.ann, "PO", "Post office", firm.finance)
    firm.fay.send(Server.review.turn_down(Seen.of(entry), "Not here."))
    tab = firm.ann.open_tab("/suggestions")
    tab.click("Reword Post office for Finance")
    tab.type("Stands for", "Purchase order")
    tab.click("Suggest it again")
    expect tab.texts(css(".entry .status")) == ["Waiting"] and newest(firm.ann).reason is none

    tab.click("Withdraw Purchase order for Finance")
    tab.click("Withdraw it")
    expect tab.has_text(css(".empty"), "You haven’t suggested anything yet.")
    expect firm.fay.send(Server.review.approve(Seen.of(entry))) fails e
      and e.message == "That meaning has been removed."
  })
}

test "an author can't slip other words past an editor, before her approval or after it"
    with test_tabs {
  play(() => {
    firm = Company()
    entry = suggested(firm.ann, "PO", "Purchase order", firm.finance)
    tab = firm.fay.open_tab("/review")
    tab.hide()
    _ = firm.ann.send(rewording(entry, "Pay off"))
    expect firm.fay.send(Server.review.approve(Seen.of(entry))) fails e
      and e.code == "changed_elsewhere"

    tab.show()
    wait(2s)
    tab.click("Approve Pay off for Finance")
    expect tab.has_text(css("body"), "has changed since")
      and newest(firm.ann).entry.status is :waiting
    tab.click("Approve Pay off for Finance")
    expect firm.ann.send(rewording(newest(firm.ann).entry, "Pay out")) fails e
      and e.message == "Only its editor can change it."
  })
}

test "an editor's rewording stays approved, and leaves another department's entry alone" {
  play(() => {
    firm = Company()
    _ = firm.fay.send(suggestion("PO", "Purchase ordr", [firm.sales, firm.finance]))
    entry = newest(firm.fay).entry
    _ = firm.fay.send(rewording(entry, "Purchase order"))
    entries = firm.fay.send(Server.suggestions.mine())
      .map(it => "{it.entry.status.name}: {it.entry.wording.expansion}")
    expect entries == ["approved: Purchase order", "waiting: Purchase ordr"]
    expect firm.fay.send(rewording(entry, "From a stale form")) fails e
      and e.code == "changed_elsewhere"
  })
}

test "the server refuses a removal that the page doesn't offer" {
  play(() => {
    firm = Company()
    waiting = suggested(firm.ann, "PO", "Purchase order", firm.finance)
    expect newest(firm.ann).actions == [:reword, :remove]
    for other in [firm.fay, firm.sam, firm.admin] {
      expect other.send(Server.suggestions.remove(Seen.of(waiting))) fails e
        and e.kind is :forbidden
    }

    firm.fay.send(Server.review.approve(Seen.of(waiting)))
    approved = newest(firm.ann)
    expect approved.actions.is_empty()
    expect firm.ann.send(Server.suggestions.remove(Seen.of(approved.entry))) fails e
      and e.kind is :forbidden
  })
}
