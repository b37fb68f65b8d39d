// A user's own account.
import widgets/toasts
import ../../src/account { Me }
import ../../src/departments { Department }
import ./layout { Field }
import ./shell { Shell }

view AccountScreen() at "/account" in Shell {
  live me = await Server.account.me()
  live choices = await Server.departments.list()

  <title>"Your account"</title>
  <h1>{@me.name}</h1>
  <div class="columns">
    <section>
      <h2>"Department"</h2>
      <p class="muted">
        "You’re warned when a memo uses letters differently from your department."
      </p>
      <OwnDepartmentForm me={@me} choices={@choices}/>
      if @me.is_editor {
        <p class="muted">"You’re its editor, so an admin has to move you."</p>
      }
    </section>
    <section><h2>"Password"</h2><PasswordForm/></section>
  </div>
}

pub view OwnDepartmentForm(me: Me, choices: [Department]) {
  // allow(unchecked-edit): The form has one field, and a person's latest choice is the one to keep.
  <form
    class="row"
    key={1}
    on.submit={
      await Server.account.choose_department(form)
      toasts.show("Your department has been saved.", kind: :success)
    }
  >
    <div>
      <select
        name="department_id"
        aria-label="Your department"
        value={me.department_id else ""}
        disabled={me.is_editor}
        required
      >
        <option value="">"Choose…"</option>
        for department in choices { <option value={department.id}>{department.name}</option> }
      </select>
    </div>
    if not me.is_editor { <button>"Save department"</button> }
  </form>
}

view PasswordForm() {
  var is_changed = false

  <form
    on.submit={
      @is_changed = false
      await Server.account.change_password(form)
      form.reset()
      @is_changed = true
    }
  >
    <Field
      label="Current password"
      name="old_password"
      type="password"
      required
      autocomplete="current-password"
    />
    <Field
      label="New password"
      name="new_password"
      type="password"
      required
      autocomplete="new-password"
    />
    <button class="primary">"Change password"</button>
    <p role="status">
      if @is_changed { "Your password has been changed." }
    </p>
  </form>
}
