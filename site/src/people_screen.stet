// The admins' list of accounts. For anyone else the query is refused, and they get the error page.
import calls
import icons { Icon }
import extra/data_table { DataTable }
import widgets/dialog
import widgets/menus
import ../../src/departments
import ../../src/people { Backlog, Person }
import ./people_dialogs { InviteDialog, PlacementDialog }
import ./shell { Shell }

view PeopleScreen() at "/people" in Shell {
  live everyone = await Server.people.list()
  live choices = await Server.departments.list()
  live columns = [
    data_table.column("name", "Name"),
    data_table.column("email", "Email"),
    data_table.column("department", "Department", filter: true),
    data_table.column("waiting", "Waiting", numeric: true, searchable: false),
    data_table.column("role", "Role", has_data: false),
    data_table.actions_column("Actions"),
  ]
  live table = data_table.table(@everyone, person => person.id, @columns, default_sort: "name")
  var is_inviting = false
  var placing_id: Text? = none

  <title>"People"</title>
  <header>
    <hgroup>
      <h1>"People"</h1>
      <p>"Invite colleagues, and choose who edits each department’s meanings."</p>
    </hgroup>
    <button class="primary" on.click={@is_inviting = true}>"Invite someone"</button>
  </header>
  <DataTable table={@table} label="People">
    view cell(person, field) {
      match field {
        "waiting" => "{person.waiting.with_commas()}"
        "role" => <Badges person={person}/>
        "actions" => <PersonMenu person={person} on.place={@placing_id = person.id}/>
        else => "{@table.cell_text(person, field)}"
      }
    }
  </DataTable>
  if @is_inviting { <InviteDialog on.close={@is_inviting = false}/> }
  if @everyone.first_where(person => person.id == @placing_id) is some(person) {
    <PlacementDialog person={person} choices={@choices} on.close={@placing_id = none}/>
  }
}

view Badges(person: Person) {
  <span class="badges">
    if person.role is :admin {
      <span class="badge primary">"Admin"</span>
    }
    if person.placement.is_editor { <span class="badge success">"Editor"</span> }
    if person.is_invited { <span class="badge warning">"Invited"</span> }
    if person.is_disabled { <span class="badge danger">"Disabled"</span> }
  </span>
}

view PersonMenu(person: Person, on.place) {
  live decision =
    calls.deciding_on(Backlog { author_id: person.id, name: person.name, waiting: person.waiting })

  // This outlasts its menu item, so that she's told why if the account is enabled meanwhile.
  action clear_up() {
    skip if running

    amount = person.waiting.with_noun("waiting suggestion")
    is_sure = await dialog.confirm(
      "Withdraw {person.name}’s {amount}?",
      detail: "This covers all that {person.email} has waiting, in every department, and can’t be "
        + "undone. Their approved, declined and retired meanings stay.",
      accept: "Withdraw",
      is_destructive: true,
    )
    if is_sure { await Server.people.clear_up(@decision.seen) }
  }

  <menus.Menu aria-label="Change {person.email}" class="ghost icon small">
    view label() { <Icon name={icons.ellipsis}/> }
    <menus.MenuItem on.click={on.place()}>"Set department or editor"</menus.MenuItem>
    if not person.is_me { <AccountItems person={person}/> }
    if person.is_disabled and person.waiting > 0 {
      <menus.MenuItem on.click={clear_up()}>"Withdraw waiting suggestions"</menus.MenuItem>
    }
  </menus.Menu>
}

view AccountItems(person: Person) {
  if person.role is :admin {
    <menus.MenuItem on.click={await Server.people.set_role(person.id, :member)}>
      "Make an ordinary member"
    </menus.MenuItem>
  } else {
    <menus.MenuItem on.click={await Server.people.set_role(person.id, :admin)}>
      "Make an admin"
    </menus.MenuItem>
  }
  <menus.MenuItem on.click={await Server.people.set_disabled(person.id, not person.is_disabled)}>
    if person.is_disabled { "Enable" } else { "Disable" }
  </menus.MenuItem>
  if person.is_invited {
    <menus.MenuItem on.click={await Server.people.withdraw(person.id)}>
      "Withdraw the invitation"
    </menus.MenuItem>
  }
}
