import test_tabs { BrowserTab, open_tab }
import server/scenarios { anonymous, checkpoint }
import ./main { play, play_with }
import ./support/accounts { invited, joined, mailed_code, post_join, sign_in_by_form }

fn join_by_form(tab: BrowserTab, name: Str) {
  tab.click("Create an account")
  tab.type("Email", "{name}@example.com")
  tab.type("Name", name)
  tab.type("Password", "a-password")
  since = checkpoint()
  tab.click("Join")
  tab.type("Code", mailed_code(name, since))
  tab.click("Join")
}

test "signing in takes the right password, which its owner can change" with scenarios, test_tabs {
  play(() => {
    (_, tab) = (joined("ann"), open_tab("/account"))
    sign_in_by_form(tab, "ann", "a-wrong-one")
    expect tab.is_visible("Those details don't match an account.")
    sign_in_by_form(tab, "ann", "a-password")
    tab.visit("/account")
    tab.type("Current password", "a-password")
    tab.type("New password", "another-password")
    tab.click("Change password")
    expect tab.is_visible("Your password has been changed.")
  })
}

test "nobody joins without the code that was mailed to their address" with scenarios {
  play(() => {
    since = checkpoint()
    _ = post_join("ann", none)
    expect post_join("bo", mailed_code("ann", since)).contains("That code is wrong")
    expect anonymous().send(Server.account.sign_in("bo@example.com", "a-password")) fails _
  })
}

test "a colleague can join by herself, but an outsider can't" with scenarios, test_tabs {
  play(() => {
    tab = open_tab("/")
    join_by_form(tab, "ann")
    expect tab.is_visible("What did they mean by that?")
    expect anonymous().send(Server.account.join("Mal", "mal@evil.org", "a-password", none)) fails e
      and e.message == "Use your @example.com address, or ask an admin to invite you."
  })
}

test "if the company's domain isn't set, everyone needs an invitation" with scenarios {
  play_with([], () => {
    expect post_join("ann", none).contains("Ask an admin to invite you.")
    expect invited("ann").0.send(Server.account.me()).name == "ann"
  })
}
