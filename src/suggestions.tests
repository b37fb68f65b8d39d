import tasks
import test_tabs { css, role }
import server/scenarios { anonymous, kill, start, wait }
import ./main { play }
import ./review
import ./support/company { Company }
import ./support/entries { fill_in, newest, suggested, suggestion }

with scenarios

test "a suggestion waits for each department, except one that its author edits" with test_tabs {
  play(() => {
    tab = Company().fay.open_tab("/suggestions")
    fill_in(tab, " PO ", "Purchase order ", ["Finance", "Sales", "Company-wide"])
    tab.click("Suggest")
    expect tab.is_visible("Sent for approval: Sales, Company-wide.")
    expect tab.texts(css(".entry h3"))
      == ["PO Purchase order", "PO Purchase order", "PO Purchase order"]
    expect tab.texts(css(".entry .badge")) == ["Company-wide", "Sales", "Finance"]
    expect tab.texts(css(".entry .status")) == ["Waiting", "Waiting", "Approved"]
  })
}

test "a mistake is explained, and what was typed stays" with test_tabs {
  play(() => {
    tab = Company().ann.open_tab("/suggestions")
    fill_in(tab, "po", "Purchase order", [])
    tab.click("Suggest")
    expect tab.is_visible("Enter one acronym with its capitals, such as PO, P&L, SaaS or Q3.")
    tab.type("Letters", "PO")
    tab.click("Suggest")
    expect tab.is_visible("Choose who uses this meaning.")
    expect tab.value("Stands for") == "Purchase order"
  })
}

test "a suggestion is saved once whatever the network does, and outlasts a crash" with test_tabs {
  play(() => {
    firm = Company()
    tab = firm.ann.open_tab("/suggestions")
    fill_in(tab, "PO", "Purchase order", ["Finance"])
    tab.set_network(each(:lost_request(1), :lost_reply(1)))
    tab.click("Suggest")
    wait(45s)
    expect not tab.is_visible(role(:button, "Suggest")) and tab.count(css(".entry")) == 1

    kill()
    start([])
    expect firm.ann.send(Server.suggestions.mine()).size == 1
  })
}

test "if one department refuses a suggestion, none of it is saved" {
  play(() => {
    firm = Company()
    _ = firm.fay.send(suggestion("PO", "Purchase order", [firm.finance]))
    expect firm.ann.send(suggestion("P.O.", "purchase-ORDER", [firm.sales, firm.finance])) fails e
      and e.message == "That meaning of PO has already been approved (Finance)."
    expect firm.ann.send(suggestion("PO", "Post office", [firm.sales, "gone"])) fails e
      and e.message == "That department has been removed."
    expect firm.ann.send(Server.suggestions.mine()).is_empty()
  })
}

test "of three people who suggest the same thing at once, one succeeds" {
  play(() => {
    firm = Company()
    (people, call) =
      ([firm.ann, firm.sam, firm.fay], suggestion("PO", "Purchase order", [firm.finance]))
    simulate(only: [], () => {
      replies = tasks.map_index(3, i => people[i].post_call(call))
      expect replies.count(reply => reply.status() == 200) == 1
      expect replies.count(reply => reply.contains("has already been")) == 2
    })
  })
}

test "a stranger can't suggest anything" {
  play(() => {
    expect anonymous().send(suggestion("PO", "Spam", ["company"])) fails e and e.kind is :signed_out
  })
}

test "the server refuses a removal that the page doesn't offer" {
  play(() => {
    firm = Company()
    waiting = suggested(firm.ann, "PO", "Purchase order", firm.finance)
    expect newest(firm.ann).actions == [:reword, :remove]
    for other in [firm.fay, firm.sam, firm.admin] {
      expect other.send(Server.suggestions.remove(Seen.of(waiting))) fails e
        and e.kind is :forbidden
    }

    firm.fay.send(Server.review.approve(Seen.of(waiting)))
    approved = newest(firm.ann)
    expect approved.actions.is_empty()
    expect firm.ann.send(Server.suggestions.remove(Seen.of(approved.entry))) fails e
      and e.kind is :forbidden
  })
}
