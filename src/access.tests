import calls { Seen }
import server/access_test { Customer }
import server/scenarios { TestClient, anonymous }
import server/two_worlds
import ./account
import ./batches
import ./departments { Department }
import ./importing
import ./listing { Shown }
import ./main { play }
import ./people
import ./review
import ./undoing { Offer, Tally }
import ./support/accounts { invited, joined, signed_in }
import ./support/company { Company, hired }
import ./support/entries { newest, suggested, suggestion }
import ./support/sheets { import_sheet }

// This finds each export by itself, and fails if a member can use what isn't theirs.
test "each route keeps users apart" with scenarios {
  set_time_limit(5m)
  access_test.run(play, set_up_users, [
    :shared("/_calls/account/join"),
    :shared("/_calls/reset/*"),
    :shared_input("/_calls/account/choose_department", "department_id"),
    :shared_input("/_calls/suggestions/add", "scope_ids"),
    :shared("/_calls/importing/*"),  // Any member may ask what a department already has.
    :shared("/_calls/departments/list"),
    :shared("/_calls/departments/summaries"),
    :shared("/_calls/dictionary/*"),
  ])
}

// This plays a scene twice, changing only a secret, and fails if an outsider is sent anything
// different.
test "only an admin can tell what a member's email address is" with scenarios {
  set_time_limit(5m)
  two_worlds.run(play, worlds => {
    (admin, (bo, _)) = (signed_in("admin"), invited("bo"))
    _ = worlds.secretly_either(
      owner: admin,
      outsiders: [bo, anonymous()],
      () => admin.post_call(Server.people.invite("Ann", "ann@example.com", :member)),
      () => admin.post_call(Server.people.invite("Ann", "amy@example.com", :member)),
    )
    entry = suggested(bo, "GL", "Good luck", "company")
    for outsider in [bo, anonymous()] {
      try_importing(outsider, "PO,Post office", "company")
      try_batches(outsider, [entry])
      try_undoing(outsider)
    }
  })
}

test "only the author and her editor can tell why a suggestion was declined" with scenarios {
  set_time_limit(5m)
  expect_secret_reason(was_approved: false)
}

// Everyone is shown a retired meaning, so its reason has more ways to leak.
test "only the author and her editor can tell why a meaning was retired" with scenarios {
  set_time_limit(5m)
  expect_secret_reason(was_approved: true)
}

test "an importer can't tell that someone else's suggestion was declined" with scenarios {
  set_time_limit(5m)
  two_worlds.run(play, worlds => {
    firm = Company()
    bo = hired(firm.admin, "Bo", firm.sales)
    _ = worlds.secretly(owner: bo, outsiders: [firm.ann], () => {
      seen = Seen.of(suggested(bo, "QB", "Quarterly bonus", firm.finance))
      firm.fay.post_call(Server.review.turn_down(seen, "No."))
    })

    try_importing(firm.ann, "QB,Quarterly bonus", firm.finance)
    try_batches(firm.ann, [newest(firm.ann).entry])
    try_undoing(firm.ann)
  })
}

// The search can't make up a batch, a sheet or an offer to undo one.
fn try_batches(outsider: TestClient, ticked: List<Shown>) {
  _ = outsider.post_call(Server.batches.approve(ticked))
  _ = outsider.post_call(Server.batches.decline(ticked, "No."))
}

fn try_importing(outsider: TestClient, row: Str, scope_id: Str) {
  preview = outsider.send(Server.importing.preview("Letters,Meaning\n{row}", scope_id)) catch _ {
    return
  }

  _ = outsider.post_call(Server.importing.confirm(Seen.of(preview.lines), scope_id))
}

fn try_undoing(outsider: TestClient) {
  made_up = Offer {
    import_id: "",
    imported_at: Moment.epoch(),
    tally: Tally { going: 1, staying: 0 },
  }

  offer = outsider.send(Server.undoing.offer()) catch _ { none }
  _ = outsider.post_call(Server.undoing.undo(offer else made_up))
}

fn expect_secret_reason(was_approved: Bool) {
  two_worlds.run(play, worlds => {
    firm = Company()
    legal = firm.admin.send(Server.departments.add("Legal"))
    waiting = suggested(firm.ann, "GL", "Good luck", firm.finance)
    entry = suggested(firm.ann, "PO", "Post office", firm.finance)
    if was_approved { firm.fay.send(Server.review.approve(Seen.of(entry))) }
    seen = Seen.of(newest(firm.ann).entry)
    _ = worlds.secretly_either(
      owner: firm.ann,
      outsiders: [firm.sam, firm.admin, anonymous()],
      () => firm.fay.post_call(Server.review.turn_down(seen, "That's silly.")),
      () => firm.fay.post_call(Server.review.turn_down(seen, "That's rare.")),
    )

    for outsider in [firm.sam, firm.admin, anonymous()] {
      try_importing(outsider, "PO,Post office\nTM,Team meeting", firm.finance)
      try_batches(outsider, [entry, waiting])
      try_undoing(outsider)
    }

    // The search can't make up these calls by itself. Only Legal can be removed.
    for department in [
      Department { id: firm.sales, name: "Sales" },
      Department { id: legal, name: "Legal" },
    ] {
      for outsider in [firm.sam, anonymous(), firm.admin] {
        _ = outsider.post_call(Server.departments.remove(Seen.of(department)))
      }
    }
  })
}

// This is called for each of two users, on one server.
fn set_up_users(name: Str) -> Customer {
  (user, signed_out, admin) = (joined(name), joined("old-{name}"), signed_in("admin"))
  expect signed_out.post("/_calls/sign_out", "").status() == 204
  (leaver, leaver_id) = invited("left-{name}", :admin)
  department = admin.send(Server.departments.add(name))
  user.send(Server.account.choose_department(department))
  editor = hired(admin, "editor-{name}", department, is_editor: true)
  _ = user.send(suggestion("PO", "Order for {name}", [department, "company"]))
  editor.send(Server.review.approve(Seen.of(suggested(user, "AR", "Owed to {name}", department))))
  editor.send(
    Server.review.turn_down(
      Seen.of(suggested(user, "GL", "Luck to {name}", department)),
      "No, {name}.",
    )
  )
  editor.send(Server.batches.approve([suggested(user, "FX", "Changed by {name}", department)]))
  editor.send(
    Server.batches.decline([suggested(user, "QB", "Bonus for {name}", department)], "No, {name}.")
  )
  sheet = "Letters,Meaning\nTM,Team of {name}"
  import_sheet(user, sheet, department)
  try_undoing(user)
  import_sheet(user, sheet, department)
  _ = suggested(leaver, "HR", "Left by {name}", department)
  Customer {
    people: [editor, copy user],
    staff: [copy admin],
    staff_only: [
      "/_calls/people/*",
      "/_calls/departments/* except /_calls/departments/list /_calls/departments/summaries",
    ],
    refused: [
      (signed_out, "/_calls/account/me"),
      (user, "/_calls/review/* except /_calls/review/waiting_count"),
      (user, "/_calls/batches/*"),
    ],
    leavers: [(leaver, admin.new_call(Server.people.set_disabled(leaver_id, true)))],
  }
}
