// The company's departments, and who edits each one's meanings.
import calls
import editing { Draft }
import extra/data_table { Query }
import widgets/dialog
import ../../src/account
import ../../src/departments { Department, Summary }
import ./layout { Field }
import ./shell { Shell }

view DepartmentsScreen() at "/departments" in Shell {
  live summaries = await Server.departments.summaries()
  live me = await Server.account.me()

  <title>"Departments"</title>
  <header>
    <hgroup>
      <h1>"Departments"</h1>
      <p>"Each has its own editor. The admins decide on company-wide meanings."</p>
    </hgroup>
    if @me.is_admin { <a class="button" href="/people">"Appoint editors"</a> }
  </header>
  if @me.is_admin { <NewDepartmentForm/> }
  if @summaries.is_empty() { <p class="empty">"No departments have been added yet."</p> }
  <ul class="tiles" tabindex="-1">
    for summary in @summaries key summary.department.id {
      <Tile summary={summary} is_admin={@me.is_admin}/>
    }
  </ul>
}

view Tile(summary: Summary, is_admin: Bool) {
  live name = summary.department.name
  live its_meanings = Query {}.with_filter_value("used_by", @name)

  <li class="card stack tight department">
    <h2>{@name}</h2>
    if summary.editors.is_empty() {
      <p class="warning">"No editor yet"</p>
    } else {
      <p>"Edited by {summary.editors.join(", ")}"</p>
    }
    <p class="muted">
      <a href="/dictionary?filter={@its_meanings.filter}">
        {summary.approved.with_noun("meaning", "meanings")}
      </a>
      " · {summary.waiting} waiting · {summary.people.with_noun("person", "people")}"
    </p>
    if is_admin {
      <AdminButtons department={summary.department} is_in_use={summary.is_in_use}/>
    }
  </li>
}

view AdminButtons(department: Department, is_in_use: Bool) {
  live decision = calls.deciding_on(department)
  var is_renaming = false

  <div class="row tight">
    <button class="small" aria-label="Rename {department.name}" on.click={@is_renaming = true}>
      "Rename"
    </button>
    if not is_in_use {
      <button
        class="small"
        aria-label="Remove {department.name}"
        on.click={await Server.departments.remove(@decision.seen)}
      >
        "Remove"
      </button>
    }
  </div>
  if @is_renaming {
    <RenameDialog department={department} on.close={@is_renaming = false}/>
  }
}

view RenameDialog(department: Department, on.close) {
  var draft = Draft.of(department.name)

  <dialog.AlertDialog aria-label="Renaming" on.close={on.close()}>
    <form
      edits={edit @draft}
      key={department.id}
      on.submit={
        await Server.departments.rename(department.id, form)
        on.close()
      }
    >
      <h2>"Rename this department"</h2>
      <Field label="Name" value={edit @draft} required/>
      <footer>
        <button type="button" on.click={on.close()}>"Cancel"</button>
        <button class="primary">"Save"</button>
      </footer>
    </form>
  </dialog.AlertDialog>
}

view NewDepartmentForm() {
  <form
    class="row"
    key={1}
    on.submit={
      _ = await Server.departments.add(form)
      form.reset()
    }
  >
    <div>
      <input name="name" aria-label="New department" placeholder="New department" required/>
    </div>
    <button class="primary">"Add department"</button>
  </form>
}
