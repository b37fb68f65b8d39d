import test_tabs { css }
import server/scenarios { anonymous, checkpoint }
import ./departments
import ./main { play }
import ./reset
import ./support/accounts { id_of, invited, mailed_code, signed_in }
import ./support/company { Company, seat }

test "an admin invites another, demotes them, and disables them" with scenarios, test_tabs {
  play(() => {
    (office, since) = (signed_in("admin").open_tab("/account"), checkpoint())
    office.click("Account")
    office.click("People")
    office.click("Invite someone")
    office.type("Their name", "ann")
    office.type("Their email", "ann@example.com")
    office.type("Their role", "Admin")
    office.click("Invite")
    anonymous().send(Server.reset.set_password(mailed_code("ann", since), "a-password"))

    ann = signed_in("ann")
    expect ann.send(Server.people.list()).size == 2
    office.click("Change ann@example.com")
    office.click("Make an ordinary member")
    expect ann.send(Server.people.list()) fails e and e.kind is :forbidden
    office.click("Change ann@example.com")
    office.click("Disable")
    expect ann.send(Server.people.list()) fails e and e.kind is :signed_out
  })
}

test "a member can't give a role, invite anyone or disable anyone" with scenarios {
  play(() => {
    ((ann, ann_id), (_, bo_id)) = (invited("ann"), invited("bo"))
    expect ann.send(Server.people.set_role(ann_id, :admin)) fails e and e.kind is :forbidden
    expect ann.send(Server.people.invite("cy", "cy@example.com", :member)) fails e
      and e.kind is :forbidden
    expect ann.send(Server.people.set_disabled(bo_id, true)) fails e and e.kind is :forbidden
  })
}

test "an admin can disable another, even the first, but not themselves" with scenarios {
  play(() => {
    ((ann, ann_id), first) = (invited("ann", :admin), signed_in("admin"))
    ann.send(Server.people.set_disabled(id_of(ann, "admin"), true))
    expect first.send(Server.people.list()) fails e and e.kind is :signed_out
    expect ann.send(Server.people.set_disabled(ann_id, true)) fails e and e.kind is :forbidden
  })
}

test "an admin moves someone and makes her an editor" with scenarios, test_tabs {
  play(() => {
    firm = Company()
    tab = firm.admin.open_tab("/people")
    tab.click("Change ann@example.com")
    tab.click("Set department or editor")
    tab.type("Their department", "None yet")
    tab.click("Editor of that department")
    tab.click("Save")
    expect tab.is_visible("An editor has to belong to a department.")

    tab.type("Their department", "Finance")
    tab.click("Save")
    expect tab.texts(css("tbody tr")) == [
      "Admin admin@example.com None yet 0 Admin",
      "Ann ann@example.com Finance 0 Editor",
      "Fay fay@example.com Finance 0 Editor",
      "Sam sam@example.com Sales 0 Editor",
    ]
  })
}

test "a member changes her own department, but an editor can't" with scenarios, test_tabs {
  play(() => {
    firm = Company()
    tab = firm.ann.open_tab("/account")
    tab.type("Your department", "Finance")
    tab.click("Save department")
    me = firm.ann.send(Server.account.me())
    expect me.department_id == firm.finance and not me.is_editor

    expect not firm.sam.open_tab("/account").is_visible("Save department")
    expect firm.sam.send(Server.account.choose_department(firm.finance)) fails e
      and e.kind is :forbidden
    expect firm.ann.send(Server.account.choose_department("gone")) fails e
      and e.message == "That department has been removed."
  })
}

test "an editor who is disabled doesn't come back as an editor" with scenarios {
  play(() => {
    firm = Company()
    for is_disabled in [true, false] {
      firm.admin.send(Server.people.set_disabled(id_of(firm.admin, "Fay"), is_disabled))
    }

    expect not signed_in("Fay").send(Server.account.me()).is_editor
  })
}

test "someone who has left can't be made an editor" with scenarios, test_tabs {
  play(() => {
    firm = Company()
    tab = firm.admin.open_tab("/people")
    tab.click("Change ann@example.com")
    tab.click("Set department or editor")
    tab.click("Editor of that department")
    firm.admin.send(Server.people.set_disabled(id_of(firm.admin, "Ann"), true))
    tab.click("Save")
    expect firm.sam.send(Server.departments.summaries())[1].editors == ["Sam"]
    expect tab.is_visible("A disabled account can't be an editor.")

    // She can still be moved, or her department could never be removed.
    tab.click("Editor of that department")
    tab.type("Their department", "Finance")
    tab.click("Save")
    expect firm.sam.send(Server.departments.summaries()).map(it => it.people) == [2, 1]
  })
}

test "a withdrawn invitation ends its link, and frees its seat" with scenarios {
  play(() => {
    (admin, since) = (signed_in("admin"), checkpoint())
    legal = admin.send(Server.departments.add("Legal"))
    admin.send(Server.people.invite("Lee", "lee@example.com", :member))
    (id, code) = (id_of(admin, "Lee"), mailed_code("Lee", since))
    seat(admin, "Lee", legal, is_editor: true)

    admin.send(Server.people.withdraw(id))
    expect anonymous().send(Server.reset.set_password(code, "a-password")) fails e
      and e.kind is :invalid
    expect not admin.send(Server.departments.summaries())[0].is_in_use
  })
}
