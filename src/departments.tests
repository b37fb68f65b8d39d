import test_tabs { css }
import server/scenarios
import ./account { joined, signed_in }
import ./main { play }

with scenarios

test "an admin adds departments, which are listed by name" with test_tabs {
  play(() => {
    tab = signed_in("admin").open_tab("/departments")
    for name in ["Sales", "eCommerce", "Finance", " sales "] {
      tab.type("New department", name)
      tab.click("Add department")
    }

    expect tab.is_visible("There's already a department called Sales.")
    expect tab.texts(css(".department h2")) == ["eCommerce", "Finance", "Sales"]
  })
}

test "a member can't add a department" with test_tabs {
  play(() => {
    ann = joined("ann")
    expect not ann.open_tab("/departments").is_visible("Add department")
    expect ann.send(Server.departments.add("Sales")) fails e and e.kind is :forbidden
  })
}
