// These tests break each rule on purpose. The mutations never do, so nothing else would notice if a
// rule were weakened or removed.
import ../share/meanings { Wording }
import ./entry { Decision, Status }

// Fay edits Finance, where Ann works, and Sam edits Sales.
fn sample_state() -> State {
  var db = State {}
  db.departments.insert("finance", "Finance")
  db.departments.insert("sales", "Sales")
  db.seats.insert("fay", Seat { department_id: "finance", is_editor: true })
  db.seats.insert("sam", Seat { department_id: "sales", is_editor: true })
  db.seats.insert("ann", Seat { department_id: "finance", is_editor: false })
  db.departments.insert("unstaffed", "Unstaffed")
  db.entries.insert("waiting", suggested("PO"))
  db.entries.insert("approved", decided("AR", :approved, "fay"))
  db.entries.insert("declined", decided("FX", :declined, "fay"))
  db.feedback.insert("declined", Private("ann", Feedback { reason: "No." }))
  db.entries.insert("stray", suggested("PO", scope: :department("unstaffed")))
  db.imports.insert("ann", import_of(["stray"]))
  db
}

fn import_of(entry_ids: List<Text>) -> Import {
  Import { id: "an import", at: Moment.epoch(), entry_ids }
}

fn suggested(letters: Str, scope: Scope = :department("finance")) -> Entry {
  Entry {
    letters,
    wording: Wording { expansion: "Some words" },
    scope,
    author_id: "ann",
    suggested_at: Moment.epoch(),
  }
}

fn decided(letters: Str, status: Status, editor_id: Str) -> Entry {
  Entry { ..suggested(letters), status, decision: Decision { editor_id, at: Moment.epoch() } }
}

// Returns whether the rules let `user_id` make this edit to the sample.
fn is_allowed(user_id: Str, make_edit: fn(edit State)) -> Bool {
  before = sample_state()
  role = if user_id == "admin" { Role.admin } else { Role.member }
  var after = copy before, tx = saved_state.fake_tx(user_id, Moment.epoch(), role.rank())
  make_edit(edit after)
  saved_state.run_rules(before, after, edit tx)
  tx.broken_rule is none
}

test "only an admin can set someone else's name" {
  expect is_allowed(each("ann", "admin"), db => db.names.put("ann", "Ann"))
  expect not is_allowed("bo", db => db.names.put("ann", "Ann"))
}

test "only an admin can change the departments" {
  id = each("sales", "legal")
  expect is_allowed("admin", db => db.departments.put(id, "Legal"))
  expect not is_allowed("ann", db => db.departments.put(id, "Legal"))
}

test "only an admin can appoint an editor or move someone else" {
  (plain, editing) = (
    Seat { department_id: "sales", is_editor: false },
    Seat { department_id: "sales", is_editor: true },
  )
  expect is_allowed("ann", db => db.seats.put("ann", plain))
  expect is_allowed("admin", db => db.seats.put("ann", editing))
  expect not is_allowed("sam", db => db.seats.put("ann", plain))
  expect not is_allowed("ann", db => db.seats.put("ann", editing))
  expect not is_allowed("fay", db => db.seats.put("fay", editing))
}

test "only an admin can move or unseat an editor" {
  plain = Seat { department_id: each("finance", "sales"), is_editor: false }
  who = each("admin", "fay")
  expect is_allowed(who, db => db.seats.put("fay", plain)) == (who == "admin")
  expect is_allowed(who, db => db.seats.remove("fay")) == (who == "admin")
}

test "a disabled account isn't made an editor" {
  (before, is_disabled, is_editor) = (sample_state(), each(false, true), each(false, true))
  var after = copy before, tx = saved_state.fake_tx("admin", Moment.epoch(), Role.admin.rank())
  lee = members.add_account(edit tx, "lee@example.com", members.no_password(), database)
  if is_disabled {
    members.disable(edit tx, lee.id, members.allowed_by_app(), database)
  }

  after.seats.put(lee.id, Seat { department_id: "sales", is_editor })
  saved_state.run_rules(before, after, edit tx)
  expect (tx.broken_rule is not none) == (is_disabled and is_editor)
}

test "nobody is left in a department that doesn't exist" {
  expect not is_allowed("admin", db => db.departments.remove("sales"))
  expect not is_allowed("ann", db => db.seats.put("ann", Seat {
    department_id: "x",
    is_editor: false,
  }))
}

test "an editor decides only for her own department, in her own name" {
  (status, other) = (each(Status.approved, Status.declined), each("sam", "ann", "admin"))
  expect is_allowed("fay", db => db.entries.put("waiting", decided("PO", status, "fay")))
  expect not is_allowed(other, db => db.entries.put("waiting", decided("PO", status, other)))
  expect not is_allowed("fay", db => db.entries.put("waiting", decided("PO", status, other)))

  ready_made = Entry { ..decided("GL", status, other), author_id: other }
  expect not is_allowed(other, db => db.entries.put("new", ready_made))
}

test "only an admin decides for the whole company" {
  who = each("admin", "fay", "ann")
  entry = Entry { ..decided("GL", :approved, who), scope: :company, author_id: who }
  expect is_allowed(who, db => db.entries.put("new", entry)) == (who == "admin")
}

test "only its editor can change a meaning, or its author until it's approved" {
  expect is_allowed(each("ann", "fay"), db => db.entries.remove("waiting"))
  expect not is_allowed(each("sam", "admin"), db => db.entries.remove("waiting"))
  expect is_allowed("fay", db => db.entries.remove("approved"))
  expect not is_allowed(each("ann", "sam", "admin"), db => db.entries.remove("approved"))
  expect not is_allowed("ann", db => db.entries.put("approved", suggested("AR")))
}

test "an admin can also remove a disabled account's waiting suggestion, and do no more" {
  (role, is_disabled) = (each(Role.admin, Role.member), each(false, true))
  status = each(Status.waiting, Status.approved, Status.declined, Status.retired)
  var before = sample_state(), tx = saved_state.fake_tx("someone", Moment.epoch(), role.rank())
  lee = members.add_account(edit tx, "lee@example.com", members.no_password(), database)
  if is_disabled {
    members.disable(edit tx, lee.id, members.allowed_by_app(), database)
  }

  entry = Entry { ..suggested("GL"), author_id: lee.id, status }
  before.entries.insert("lee's", entry)

  var after = copy before
  change = each("removes", "rewords", "removes another's")
  match change {
    "removes" => after.entries.remove("lee's")
    "rewords" =>
      after.entries.put("lee's", Entry { ..entry, wording: Wording { expansion: "New" } })
    else => after.entries.remove("waiting")
  }

  saved_state.run_rules(before, after, edit tx)
  expect (tx.broken_rule is none)
    == (role is :admin and is_disabled and status is :waiting and change == "removes")
}

test "a meaning keeps its department, its letters and its author" {
  moved = each(suggested("PO", scope: :company), suggested("GL"), Entry {
    ..suggested("PO"),
    author_id: "sam",
  })

  expect not is_allowed("ann", db => db.entries.put("waiting", moved))
  expect is_allowed("ann", db => db.entries.put("new", suggested("GL")))
  expect not is_allowed("sam", db => db.entries.put("new", suggested("GL")))
}

test "a new meaning's letters are an acronym" {
  letters = each("GL", "\u{fe0f}GL", "gl", "")
  expect is_allowed("ann", db => db.entries.put("new", suggested(letters))) == (letters == "GL")
}

test "a department isn't given a meaning that it has" {
  letters = each("PO", "A.R.")
  expect not is_allowed("ann", db => db.entries.put("new", suggested(letters)))
  expect is_allowed("ann", db => db.entries.put("new", suggested(letters, scope: :company)))

  status = each(Status.approved, Status.retired)
  twin = Entry { ..decided(letters, status, "fay"), author_id: "fay" }
  expect is_allowed("fay", db => db.entries.put("new", twin)) == (status is :retired)
}

test "a meaning that's suggested or approved says something" {
  status = each(Status.waiting, Status.approved, Status.declined, Status.retired)
  empty = Entry {
    ..decided("PO", status, "fay"),
    wording: Wording { expansion: "-", note: "Words" },
  }

  expect is_allowed("fay", db => db.entries.put("waiting", empty)) == status.is_turned_down()
}

test "nobody adds meanings beyond their limit" {
  set_time_limit(2m)
  (earlier, author) = (each(9_999, 10_000), each("ann", "sam"))
  var before = State {}
  for n in 0..earlier {
    before.entries.insert("{n}", suggested("PO{n}", scope: :company))
  }

  var after = copy before, tx = saved_state.fake_tx(author, Moment.epoch(), Role.member.rank())
  after.entries.insert("new", Entry { ..suggested("GL", scope: :company), author_id: author })
  saved_state.run_rules(before, after, edit tx)
  expect (tx.broken_rule is not none) == (earlier == 10_000 and author == "ann")
}

test "a reason goes from a meaning's editor to its author" {
  (sender, owner) = (each("fay", "sam", "ann", "admin"), each("ann", "sam"))
  id = each("approved", "missing")
  expect is_allowed(sender, db => db.feedback.put(id, Private(owner, Feedback { reason: "No." })))
    == (sender == "fay" and owner == "ann" and id == "approved")
}

test "only a meaning's author or editor can erase a reason" {
  expect is_allowed(each("ann", "fay"), db => db.feedback.remove("declined"))
  expect not is_allowed(each("sam", "admin"), db => db.feedback.remove("declined"))
}

test "only its importer records or ends an import" {
  who = each("ann", "fay", "admin")
  expect is_allowed(who, db => db.imports.remove("ann")) == (who == "ann")
  expect is_allowed(who, db => db.imports.put("ann", import_of([]))) == (who == "ann")
}

test "an import lists only meanings that it added" {
  listed = each("new", "waiting", "stray", "missing")
  expect is_allowed("ann", db => {
    db.entries.put("new", suggested("GL"))
    db.imports.put("ann", import_of(["new", listed]))
  }) == (listed == "new")
}

test "no meaning is left in a department that doesn't exist" {
  expect not is_allowed("admin", db => db.departments.remove("unstaffed"))
  expect not is_allowed(
    "ann",
    db => db.entries.put("new", suggested("GL", scope: :department("x"))),
  )
}
