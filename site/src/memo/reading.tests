const rows: [(Str, Str, Str)] = [
  ("PR", "company", "Public relations"),
  ("PR", "finance", "Purchase request"),
  ("HR", "company", "Human resources"),
  ("HR", "sales", "Hit rate"),
  ("PO", "finance", "Purchase order"),
  ("PO", "sales", "purchase-order"),
  ("AR", "finance", "Accounts receivable"),
  ("AR", "finance", "Annual report"),
  ("AR", "sales", "Annual report"),
  ("PM", "company", "Product manager"),
  ("PM", "company", "Project manager"),
  ("PM", "sales", "Profit margin"),
  ("AE", "sales", "Account executive"),
  ("PoC", "sales", "Proof of concept"),
  ("P.O.C.", "sales", "Point of contact"),
]

// `writer` and `reader` are scopes' ids, or none if they aren't known.
fn explained(memo: Str, writer: Str?, reader: Str? = none) -> Reading {
  all = rows.map(((short, scope_id, expansion)) => Meaning {
    id: "{scope_id} {expansion}",
    letters: short,
    expansion,
    note: "",
    scope: Scope.from_id(scope_id),
    used_by: scope_id,
  })

  origin: Origin = if writer is some(id) { :from(Scope.from_id(id)) } else { :unsure }
  explain(memo, index_of(all), origin, reader.map(id => Scope.from_id(id)))
}

fn warnings(memo: Str, writer: Str?, reader: Str?) -> Text {
  findings = explained(memo, writer, reader).findings.values()
  findings.flat_map(finding => finding.clashes).map(meaning => meaning.expansion).join(", ")
}

test "the writer's meaning comes before the company's" {
  expect explained("PR, HR", "finance").as_text() == "PR [Purchase request], HR [Human resources]"
  expect explained("PR, HR", "sales").as_text() == "PR [Public relations], HR [Hit rate]"
  expect explained("PR, HR", "company").as_text() == "PR [Public relations], HR [Human resources]"
}

test "only the first appearance is spelled out, however the rest are written" {
  expect explained("Two POs.\n\nOne PO, one P.O. ", "finance").as_text()
    == "Two POs [Purchase order].\n\nOne PO, one P.O. "
}

test "a tie shows both meanings, even if the reader's department uses just one" {
  expect explained("AR", "finance", "sales").as_text()
    == "AR [either Accounts receivable or Annual report]"
  expect explained("PM", "finance").as_text() == "PM [either Product manager or Project manager]"
  expect explained("PM", "sales").as_text() == "PM [Profit margin]"
}

test "meanings tie even if their letters were saved in different spellings" {
  expect explained("POCs", "sales").as_text()
    == "POCs [either Proof of concept or Point of contact]"
}

test "if the writer isn't known, every meaning is entitled, but a shared one is no tie" {
  expect explained("PR PO", none).as_text()
    == "PR [either Public relations or Purchase request] PO [Purchase order]"
}

test "another department's meaning is only a hint" {
  result = explained("AE XYZ", each("finance", "company"))
  expect result.as_text() == "AE XYZ"
  expect result.findings.values().map(it => (it.outcome(), it.hints.size))
    == [(:unexplained, 1), (:unexplained, 0)]
}

test "a reader is warned of each meaning of theirs that the memo doesn't have" {
  memo = "HR PO AR PR AE"
  expect warnings(memo, "finance", "sales") == "Hit rate, Public relations, Account executive"
  expect warnings(memo, "sales", "finance")
    == "Human resources, Accounts receivable, Purchase request"
  expect warnings(memo, "sales", "sales") == "" and warnings(memo, "sales", none) == ""
}

test "with nothing to spell out, any text comes back as it was" (memo: Text) {
  expect explain(memo, Index(), :unsure, none).as_text() == memo
}
