// These tests break each rule on purpose. The mutations never do, so nothing else would notice if a
// rule were weakened or removed.

// Fay edits Finance, where Ann works, and Sam edits Sales.
fn sample_state() -> State {
  var db = State {}
  db.departments.insert("finance", "Finance")
  db.departments.insert("sales", "Sales")
  db.seats.insert("fay", Seat { department_id: "finance", is_editor: true })
  db.seats.insert("sam", Seat { department_id: "sales", is_editor: true })
  db.seats.insert("ann", Seat { department_id: "finance", is_editor: false })
  db
}

// Returns whether the rules let `user_id` make this edit to the sample.
fn is_allowed(user_id: Str, make_edit: fn(edit State)) -> Bool {
  before = sample_state()
  role = if user_id == "admin" { Role.admin } else { Role.member }
  var after = copy before, tx = saved_state.fake_tx(user_id, Moment.epoch(), role.rank())
  make_edit(edit after)
  saved_state.run_rules(before, after, edit tx)
  tx.broken_rule is none
}

test "only an admin can set someone else's name" {
  expect is_allowed(each("ann", "admin"), db => db.names.put("ann", "Ann"))
  expect not is_allowed("bo", db => db.names.put("ann", "Ann"))
}

test "only an admin can change the departments" {
  id = each("sales", "legal")
  expect is_allowed("admin", db => db.departments.put(id, "Legal"))
  expect not is_allowed("ann", db => db.departments.put(id, "Legal"))
}

test "only an admin can appoint an editor or move someone else" {
  (plain, editing) = (
    Seat { department_id: "sales", is_editor: false },
    Seat { department_id: "sales", is_editor: true },
  )
  expect is_allowed("ann", db => db.seats.put("ann", plain))
  expect is_allowed("admin", db => db.seats.put("ann", editing))
  expect not is_allowed("sam", db => db.seats.put("ann", plain))
  expect not is_allowed("ann", db => db.seats.put("ann", editing))
  expect not is_allowed("fay", db => db.seats.put("fay", editing))
}

test "nobody is left in a department that doesn't exist" {
  expect not is_allowed("admin", db => db.departments.remove("sales"))
  expect not is_allowed("ann", db => db.seats.put("ann", Seat {
    department_id: "x",
    is_editor: false,
  }))
}
