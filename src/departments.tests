import test_tabs { css }
import server/scenarios
import ./main { play }
import ./review
import ./support/accounts { joined, signed_in }
import ./support/company { Company }
import ./support/entries { suggested }

with scenarios

test "an admin adds departments, which are listed by name" with test_tabs {
  play(() => {
    tab = signed_in("admin").open_tab("/departments")
    for name in ["Sales", "eCommerce", "Finance", " sales "] {
      tab.type("New department", name)
      tab.click("Add department")
    }

    expect tab.is_visible("There's already a department called Sales.")
    expect tab.texts(css(".department h2")) == ["eCommerce", "Finance", "Sales"]
  })
}

test "a member can't add a department" with test_tabs {
  play(() => {
    ann = joined("ann")
    expect not ann.open_tab("/departments").is_visible("Add department")
    expect ann.send(Server.departments.add("Sales")) fails e and e.kind is :forbidden
  })
}

test "each department shows its editors and its figures, and links to its meanings" with test_tabs {
  play(() => {
    firm = Company()
    _ = firm.admin.send(Server.departments.add("Legal"))
    for short in ["PO", "GL", "AR"] { _ = suggested(firm.fay, short, "Money", firm.finance) }
    for short in ["AP", "FX"] { _ = suggested(firm.ann, short, "Money", firm.finance) }
    _ = suggested(firm.sam, "AE", "Account executive", firm.sales)
    firm.sam.send(
      Server.review.turn_down(Seen.of(suggested(firm.sam, "BD", "Old", firm.sales)), "Unused.")
    )

    tab = firm.ann.open_tab("/departments")
    expect tab.texts(css(".department")) == [
      "Finance Edited by Fay 3 meanings · 2 waiting · 1 person",
      "Legal No editor yet 0 meanings · 0 waiting · 0 people",
      "Sales Edited by Sam 1 meaning · 0 waiting · 2 people",
    ]
    tab.click("1 meaning")
    expect tab.texts(css("tbody tr")) == ["AE Account executive Sales"]
  })
}

test "an admin renames a department and removes it, but not one that's in use" with test_tabs {
  play(() => {
    firm = Company()
    _ = firm.admin.send(Server.departments.add("Legl"))
    tab = firm.admin.open_tab("/departments")
    tab.click("Rename Legl")
    tab.type("Name", "company-wide")
    tab.click("Save")
    expect tab.is_visible("That name is kept for the whole company's meanings.")
    tab.type("Name", "Legal")
    tab.click("Save")
    tab.click("Remove Legal")
    expect tab.texts(css(".department h2")) == ["Finance", "Sales"]
      and not tab.is_visible("Remove Sales")

    removal = Server.departments.remove(Seen.of(Department { id: firm.sales, name: "Sales" }))
    expect firm.admin.send(removal) fails e and e.message.contains("has people or meanings")
  })
}
