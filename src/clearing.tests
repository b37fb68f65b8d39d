// An admin clears up after someone who has left.
import calls { Seen }
import tasks
import test_tabs { BrowserTab, css }
import server/scenarios { TestClient, anonymous, kill, start, wait }
import ./departments
import ./dictionary
import ./listing { Shown }
import ./main { play }
import ./people { Backlog }
import ./review
import ./support/accounts { id_of, invited }
import ./support/company { Company, hired }
import ./support/entries { newest, suggested, suggestion }
import ./support/reader { memo_in, reading }

with scenarios

// Bo has a meaning of each status, and GL is waiting in two departments. Ann has one waiting.
fn company_with_bo() -> Company {
  firm = Company()
  bo = hired(firm.admin, "Bo", firm.sales)
  _ = bo.send(suggestion("GL", "General ledger", [firm.finance, firm.sales]))
  firm.sam.send(Server.review.approve(Seen.of(suggested(bo, "AE", "Area expert", firm.sales))))
  declined = suggested(bo, "QB", "Quarterback", firm.sales)
  firm.sam.send(Server.review.turn_down(Seen.of(declined), "Not work."))
  firm.sam.send(Server.review.approve(Seen.of(suggested(bo, "TM", "Team", firm.sales))))
  firm.sam.send(Server.review.turn_down(Seen.of(newest(bo).entry), "Out of date."))
  _ = suggested(firm.ann, "GL", "Green light", firm.sales)
  firm
}

fn row_of(tab: BrowserTab, name: Str) -> Text? {
  tab.texts(css("tbody tr")).first_where(row => row.starts_with("{name} "))
}

test "People counts a person's waiting suggestions once for each department" with test_tabs {
  play(() => {
    tab = company_with_bo().admin.open_tab("/people")
    expect row_of(tab, "Bo") == "Bo bo@example.com Sales 2"
    expect row_of(tab, "Ann") == "Ann ann@example.com Sales 1"
    expect row_of(tab, "Sam") == "Sam sam@example.com Sales 0 Editor"
  })
}

// Returns what the admin would be asked to confirm.
fn disable_bo(firm: Company) -> Backlog {
  author_id = id_of(firm.admin, "Bo")
  firm.admin.send(Server.people.set_disabled(author_id, true))
  Backlog { author_id, name: "Bo", waiting: 2 }
}

// Every entry, as the editor of Sales sees it.
fn entries_in(firm: Company) -> List<Text> {
  found =
    ["GL", "AE", "QB", "TM"].flat_map(letters => firm.sam.send(Server.dictionary.look_up(letters)))
  found.map(
    it => "{it.author} {it.entry.letters} {it.entry.status.name} {it.reason else ""}".trim()
  )
}

const bos_waiting: List<Text> = ["Bo GL waiting", "Bo GL waiting"]

const the_rest: List<Text> = [
  "Ann GL waiting",
  "Bo AE approved",
  "Bo QB declined Not work.",
  "Bo TM retired Out of date.",
]

const menu_item = "Withdraw waiting suggestions"

fn ask_to_clear_up(tab: BrowserTab) {
  tab.click("Change bo@example.com")
  tab.click(menu_item)
}

test "an admin confirms, and just the leaver's waiting suggestions go" with test_tabs {
  play(() => {
    firm = company_with_bo()
    tab = firm.admin.open_tab("/people")
    tab.click("Change bo@example.com")
    expect not tab.is_visible(menu_item)
    tab.click("Disable")
    expect row_of(tab, "Bo") == "Bo bo@example.com Sales 2 Disabled"

    ask_to_clear_up(tab)
    expect tab.is_visible("Withdraw Bo’s 2 waiting suggestions?")
    tab.click("Cancel")
    expect entries_in(firm) == bos_waiting + the_rest

    ask_to_clear_up(tab)
    tab.set_network(each(:ok, :lost_reply(1)))
    tab.click("Withdraw")
    wait(10s)
    expect row_of(tab, "Bo") == "Bo bo@example.com Sales 0 Disabled"
    tab.click("Change bo@example.com")
    expect not tab.is_visible(menu_item)

    kill()
    start([])
    expect entries_in(firm) == the_rest
  })
}

test "nobody but an admin can clear up" {
  play(() => {
    firm = company_with_bo()
    call = Server.people.clear_up(Seen.of(disable_bo(firm)))
    for other in [firm.fay, firm.sam, firm.ann] {
      expect other.send(call) fails e and e.kind is :forbidden
    }

    expect anonymous().send(call) fails e and e.kind is :signed_out
    expect entries_in(firm) == bos_waiting + the_rest
  })
}

test "she's refused if the account is enabled while she's being asked" with test_tabs {
  play(() => {
    (firm, (second, _)) = (company_with_bo(), invited("Cy", :admin))
    backlog = disable_bo(firm)
    tab = firm.admin.open_tab("/people")
    ask_to_clear_up(tab)
    second.send(Server.people.set_disabled(backlog.author_id, false))
    wait(3s)
    tab.click("Withdraw")
    expect tab.is_visible("That account is enabled, so its suggestions can't be withdrawn.")
    expect entries_in(firm) == bos_waiting + the_rest
  })
}

test "she's stopped if the number isn't the one that she was told" with test_tabs {
  play(() => {
    firm = company_with_bo()
    backlog = disable_bo(firm)
    tab = firm.admin.open_tab("/people")
    ask_to_clear_up(tab)
    firm.fay.send(Server.review.approve(first_in_queue(firm.fay)))
    wait(3s)
    tab.click("Withdraw")
    expect tab.has_text(css("body"), "has changed since")
    expect firm.admin.send(Server.people.clear_up(Seen.of(backlog))) fails e
      and e.code == "changed_elsewhere"
    expect entries_in(firm) == ["Bo GL approved", "Bo GL waiting"] + the_rest

    wait(1s)
    ask_to_clear_up(tab)
    expect tab.is_visible("Withdraw Bo’s 1 waiting suggestion?")
    tab.click("Withdraw")
    expect entries_in(firm) == ["Bo GL approved"] + the_rest
  })
}

fn first_in_queue(editor: TestClient) -> Seen<Shown> {
  Seen.of(editor.send(Server.review.desk()).waiting[0].listed.entry)
}

test "when an editor approves as an admin clears up, one of them is refused" {
  play(() => {
    firm = company_with_bo()
    requests = [
      firm.admin.new_call(Server.people.clear_up(Seen.of(disable_bo(firm)))),
      firm.fay.new_call(Server.review.approve(first_in_queue(firm.fay))),
    ]
    simulate(only: [], () => {
      worked = tasks.map_index(2, i => requests[i].send().status() == 200)
      expect worked[0] != worked[1]
      expect entries_in(firm)
        == if worked[0] { the_rest } else { ["Bo GL approved", "Bo GL waiting"] + the_rest }
    })
  })
}

// test/flood.mjs has twelve such members, but no page.
test "the screens work with 10,000 suggestions, before and after clearing up" with test_tabs {
  set_time_limit(3m)
  play(() => {
    firm = Company()
    var scope_ids: List<Text> = [firm.finance, firm.sales]
    for n in 2..50 {
      scope_ids.push(firm.admin.send(Server.departments.add("Team {n}")))
    }

    _ = suggested(firm.fay, "PO", "Purchase order", firm.finance)
    bo = hired(firm.admin, "Bo", firm.sales)
    for n in 0..200 { _ = bo.send(suggestion("PO", "Meaning {n}", scope_ids)) }

    ann = reading(firm.ann, "Send the PO.", "Finance")
    expect memo_in(ann) == "Send the PO [Purchase order]."
    ann.click("Dictionary")
    expect ann.texts(css("tbody tr")) == ["PO Purchase order Finance"]

    _ = disable_bo(firm)
    tab = firm.admin.open_tab("/people")
    expect row_of(tab, "Bo") == "Bo bo@example.com Sales 10,000 Disabled"
    ask_to_clear_up(tab)
    expect tab.is_visible("Withdraw Bo’s 10,000 waiting suggestions?")
    tab.click("Withdraw")
    expect firm.fay.open_tab("/review").is_visible("Nothing is waiting for you.")
    ann.click("PO")
    expect ann.texts(css(".entry h3")) == ["PO Purchase order"]
  })
}
