// The company's departments.
import ../../src/account
import ../../src/departments
import ./shell { Shell }

view DepartmentsScreen() at "/departments" in Shell {
  live all = await Server.departments.list()
  live me = await Server.account.me()

  <title>"Departments"</title>
  <h1>"Departments"</h1>
  if @me.is_admin { <NewDepartmentForm/> }
  <ul class="tiles">
    for department in @all {
      <li class="card department"><h2>{department.name}</h2></li>
    }
  </ul>
}

view NewDepartmentForm() {
  <form
    class="row"
    key={1}
    on.submit={
      _ = await Server.departments.add(form)
      form.reset()
    }
  >
    <div>
      <input name="name" aria-label="New department" placeholder="New department" required/>
    </div>
    <button class="primary">"Add department"</button>
  </form>
}
