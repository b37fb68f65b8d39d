// The forms that the People screen opens.
import editing { Draft }
import widgets/dialog
import ../../src/departments { Department }
import ../../src/people { Person }
import ./layout { Field }

pub view InviteDialog(on.close) {
  <dialog.AlertDialog aria-label="Invitation" on.close={on.close()}>
    <form
      on.submit={
        await Server.people.invite(form)
        on.close()
      }
    >
      <h2>"Invite someone"</h2>
      <Field label="Their name" name="name" required autocomplete="off"/>
      <Field label="Their email" name="email" type="email" required autocomplete="off"/>
      <label>
        "Their role"
        <select name="role">
          <option value="member">"Member"</option>
          <option value="admin">"Admin"</option>
        </select>
      </label>
      <p class="muted">"An admin can demote or disable any other admin, including you."</p>
      <footer>
        <button type="button" on.click={on.close()}>"Cancel"</button>
        <button class="primary">"Invite"</button>
      </footer>
    </form>
  </dialog.AlertDialog>
}

pub view PlacementDialog(person: Person, choices: [Department], on.close) {
  var draft = Draft.of(person.placement)

  <dialog.AlertDialog aria-label="Placement" on.close={on.close()}>
    <form
      edits={edit @draft}
      key={person.id}
      on.submit={
        await Server.people.place(person.id, form)
        on.close()
      }
    >
      <h2>{person.name}</h2>
      <label>
        "Their department"
        <select value={edit @draft.department_id}>
          <option value="">"None yet"</option>
          for department in choices { <option value={department.id}>{department.name}</option> }
        </select>
      </label>
      <label>
        <input type="checkbox" checked={edit @draft.is_editor}/>"Editor of that department"
      </label>
      <footer>
        <button type="button" on.click={on.close()}>"Cancel"</button>
        <button class="primary">"Save"</button>
      </footer>
    </form>
  </dialog.AlertDialog>
}
