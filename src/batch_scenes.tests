// Ticking and deciding in the queue, against the real server.
import calls { Seen }
import test_tabs { BrowserTab, css }
import server/scenarios { anonymous, checkpoint, wait }
import ./main { play }
import ./people
import ./reset
import ./suggestions
import ./support/accounts { mailed_code, signed_in }
import ./support/company { hired }
import ./support/entries { own, rewording, saved_by, suggested }
import ./support/queue { all_waiting, company_with_queue, tick_from_menu }
import ./support/sheets { import_sheet, sheet_of }

with scenarios, test_tabs

fn tick(tab: BrowserTab, expansion: Str) { tab.click("Tick {expansion} for Finance") }
fn queue_in(tab: BrowserTab) -> List<Text> { tab.texts(css(".entry h3")) }

test "a batch is refused if one has changed, and leaves out one that came later" {
  play(() => {
    firm = company_with_queue()
    bo = hired(firm.admin, "Bo", firm.sales)
    tab = firm.fay.open_tab("/review")
    tick_from_menu(tab, "All from Ann (3)")
    _ = firm.ann.send(rewording(own(firm.ann, "AR"), "Accounts receivable"))
    wait(5s)
    tab.click("Approve 3 ticked")
    expect tab.texts(css(".batch-refusal :is(strong, li)"))
      == ["None was approved.", "AR, “Annual report”: It has changed since you ticked it."]
    expect saved_by(firm.ann) == all_waiting and tab.is_disabled("Approve 0 ticked")

    tick(tab, "General ledger")
    tick(tab, "Accounts receivable")
    _ = suggested(bo, "TM", "Team meeting", firm.finance)
    wait(5s)
    tab.set_network(each(:ok, :lost_reply(1)))
    tab.click("Approve 2 ticked")
    wait(10s)
    expect saved_by(firm.ann)[..2] == ["GL Finance approved Fay", "AR Finance approved Fay"]
    expect queue_in(tab) == ["QB Quarterly bonus", "TM Team meeting"]
    expect tab.count(css(".batch-refusal")) == 0

    tick_from_menu(tab, "All (2)")
    tab.click("Decline ticked")
    expect tab.is_visible("Decline 2 suggestions?")
    tab.type("Reason", "Not ours")
    tab.click("Decline them")
    expect tab.is_visible("Nothing is waiting for you.")
    for (author, theirs, other) in [(firm.ann, "QB", "TM"), (bo, "TM", "QB")] {
      page = author.open_tab("/dictionary/{theirs}")
      expect page.texts(css(".reason")) == ["Fay: “Not ours”"]
      page.visit("/dictionary/{other}")
      expect page.is_visible("Nobody has explained {other} yet.")
    }
  })
}

test "ticking them all doesn't take in one that arrives afterward" {
  play(() => {
    firm = company_with_queue()
    tab = firm.fay.open_tab("/review")
    tick_from_menu(tab, each("All (3)", "All from Ann (3)"))
    _ = suggested(firm.ann, "TM", "Team meeting", firm.finance)
    wait(5s)
    expect queue_in(tab).size == 4
    tick(tab, "Annual report")
    tab.click("Approve 2 ticked")
    expect queue_in(tab) == ["AR Annual report", "TM Team meeting"]
  })
}

test "two people who have the same name are ticked apart" {
  play(() => {
    firm = company_with_queue()
    since = checkpoint()
    firm.admin.send(Server.people.invite("Ann", "other@example.com", :member))
    anonymous().send(Server.reset.set_password(mailed_code("other", since), "a-password"))
    _ = suggested(signed_in("other"), "TM", "Team meeting", firm.finance)
    tab = firm.fay.open_tab("/review")
    tick_from_menu(tab, "All from Ann (1)")
    tab.click("Approve 1 ticked")
    expect saved_by(firm.ann) == all_waiting and queue_in(tab).size == 3
  })
}

test "after a refusal she can tick the rest again, even if one has left the queue" {
  play(() => {
    firm = company_with_queue()
    tab = firm.fay.open_tab("/review")
    expect tab.is_visible("Approve General ledger for Finance")
    tick_from_menu(tab, "All (3)")
    expect not tab.is_visible("Approve General ledger for Finance")
    firm.ann.send(Server.suggestions.remove(Seen.of(own(firm.ann, "QB"))))
    wait(5s)
    tab.click("Decline ticked")
    tab.type("Reason", "No.")
    tab.click("Decline them")
    expect tab.texts(css(".batch-refusal :is(strong, li)"))
      == ["None was declined.", "QB, “Quarterly bonus”: That meaning has been removed."]

    expect tab.is_disabled("Decline them") and saved_by(firm.ann)[..2] == all_waiting[..2]
    tab.click("Tick the other 2 again")
    _ = suggested(firm.ann, "TM", "Team meeting", firm.finance)
    wait(5s)
    tab.click("Decline them")
    expect queue_in(tab) == ["TM Team meeting"] and tab.count(css("dialog")) == 0

    tick(tab, "Team meeting")
    tick_from_menu(tab, "None")
    expect tab.is_disabled("Approve 0 ticked")
  })
}

test "on a phone the buttons and a refusal stay in view, however far down she has ticked" {
  play(() => {
    firm = company_with_queue()
    import_sheet(firm.sam, sheet_of(List.filled_by(9, n => "A{n}X,Meaning {n}")), firm.finance)
    tab = firm.fay.open_tab("/review")
    tab.resize(320, 700)
    tick(tab, "Annual report")
    _ = firm.ann.send(rewording(own(firm.ann, "AR"), "Accounts receivable"))
    tick(tab, "Meaning 8")
    wait(5s)
    tab.click("Approve 2 ticked")
    (header, bar) = (tab.bounding_box(css(".shell > header")), tab.bounding_box(css(".batch-bar")))
    expect header.height - 1.0 <= bar.y and bar.y + bar.height < 400.0
    expect tab.is_visible("None was approved.") and not tab.overflows_horizontally(css("html"))
  })
}
