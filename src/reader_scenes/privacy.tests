// A memo is never sent, saved or left for the next person.
import test_tabs { BrowserTab, css }
import server/scenarios { becomes_true, checkpoint, count_writes_containing, wait }
import ../main { play }
import ../people
import ../support/accounts { id_of, sign_in_by_form }
import ../support/company { Company, company_with_clashes }
import ../support/entries { newest }
import ../support/reader { choose, memo_in, reading }

with scenarios, test_tabs

test "a memo is explained with no help from the server" {
  play(() => {
    tab = company_with_clashes().ann.open_tab("/")
    tab.set_network(:offline)
    tab.paste("Memo", "PR")
    choose(tab, "Finance")
    expect memo_in(tab) == "PR [Purchase request]"
  })
}

test "a memo lasts through a visit to the dictionary, but is saved nowhere" {
  play(() => {
    (ann, since) = (Company().ann, checkpoint())
    tab = reading(ann, "HR plans layoffs", "Finance")
    tab.click("Dictionary")
    tab.back()
    wait(1m)
    expect memo_in(tab) == "HR plans layoffs" and tab.address() == "/"
    expect count_writes_containing("layoffs") == 0 and not since.was_logged("layoffs")

    tab.type("Memo", "More layoffs")
    tab.reload()
    expect not tab.screen().contains("layoffs")

    tab.type("Memo", "More layoffs")
    tab.close()
    expect not ann.open_tab("/").screen().contains("layoffs")
  })
}

test "the next person at a browser doesn't find the memo" {
  play(() => {
    firm = Company()
    tab = reading(firm.ann, "HR plans layoffs", "Finance")
    if each("signs out", "is disabled") == "signs out" {
      tab.click("Account")
      tab.click("Sign out")
    } else {
      firm.admin.send(Server.people.set_disabled(id_of(firm.admin, "Ann"), true))
      expect becomes_true(1m, () => tab.is_visible("Your session has ended."))
    }

    sign_in_by_form(tab, "sam", "a-password")
    expect tab.value("Memo") == "" and not tab.screen().contains("layoffs")
  })
}

test "a reader explains a gap for the memo's department, and only its letters are saved" {
  play(() => {
    ann = Company().ann
    tab = reading(ann, "Announce the layoffs by EOD.", "Finance")
    tab.click("Explain EOD")
    tab.type("Stands for", "End of day")
    tab.click("Suggest")
    expect tab.is_visible("A suggestion is waiting for approval.")
    expect newest(ann).entry.letters == "EOD" and newest(ann).used_by == "Finance"
    expect count_writes_containing("End of day") > 0 and count_writes_containing("layoffs") == 0
  })
}

test "an explained memo has no link, which would tell the server what's in it" {
  play(() => {
    tab = reading(company_with_clashes().ann, "HR AR GL AE EOD HR https://example.com", "Finance")
    expect tab.texts(css(".explained .margin h2")).size == 4
    expect tab.count(css(".explained [href]")) == 0
  })
}

test "a suggestion that's begun and never sent leaves the memo's letters nowhere" {
  play(() => {
    (ann, since) = (Company().ann, checkpoint())
    tab = reading(ann, "Announce the XRIF.", "Finance")
    tab.click("Explain XRIF")
    expect tab.value("Letters") == "XRIF"
    expect tab.value("Stands for") == "" and tab.value("Note (optional)") == ""

    tab.type("Stands for", "XRIF means layoffs")
    wait(1m)
    tab.hide()
    expect not all_stored(tab).contains("XRIF") and not tab.title().contains("XRIF")
    expect count_writes_containing("XRIF") == 0 and since.places_reached("XRIF").is_empty()

    tab.reload()
    expect not all_stored(tab).contains("XRIF") and tab.address() == "/"
  })
}

// Every key and value that the page has left in the browser.
fn all_stored(tab: BrowserTab) -> Text {
  var all = ""
  for area in test_tabs.TabStorageArea.all {
    for key in tab.stored_keys(area) { all.add("{key}={tab.stored(area, key) else ""}\n") }
  }

  all
}
