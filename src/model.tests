// Plays generated steps on the real server and on a plain list, which is written from NOTES.md.
// The proofs say what can't be saved. This says that each fair request does just what was asked.
import calls { Seen }
import server/scenarios { Reply, TestClient, kill, start }
import ./batches
import ./dictionary
import ./importing
import ./listing { Shown }
import ./main { play }
import ./review
import ./suggestions
import ./undoing { Tally }
import ./support/company { Company }
import ./support/entries { newest, rewording, suggestion }
import ./support/sheets { sheet_of }

with scenarios

type Person = ann | fay | sam | admin

table Place | title: Str     | editor: Person {
  finance   | "Finance"      | :fay
  sales     | "Sales"        | :sam
  company   | "Company-wide" | :admin
}

// Wordings that have the same `sense` are duplicates.
table Words | text: Str        | sense: Int {
  order     | "Purchase order" | 1
  shouted   | "PURCHASE-ORDER" | 1
  office    | "Post office"    | 2
}

type Stage = waiting | approved | declined | retired

// `is_undoable` marks what its author's latest import added.
data Row {
  id: Text = "",
  author: Person,
  place: Place,
  words: Words,
  stage: Stage,
  is_undoable: Bool = false,
}

// Most steps would be refused if their people were drawn at random.
type Who = its_editor | its_author | anyone(Person)
type Change = approve | turn_down | reword(Words) | remove
type Sheet = List<(Place, Words)> where it.size <= 5
type Picks = List<u8> where 1 <= it.size <= 3

type Step =
  | suggest(Person, Place, Words)
  | change(row: u8, who: Who, what: Change)
  | import_sheet(Person, Sheet)
  | undo_import(Person)
  | decide_together(rows: Picks, who: Who, approves: Bool)
  | crash

type Steps = List<Step> where it.size <= 24

// The row after a change, or none if it's refused. A row that may be removed is returned as it is.
fn changed(row: Row, person: Person, change: Change) -> Row? {
  is_editor = person == row.place.editor
  is_own = person == row.author and row.stage is :waiting | :declined
  match (change, row.stage) {
    (:approve, :waiting | :declined | :retired) if is_editor => Row { ..row, stage: :approved }
    (:turn_down, :waiting) if is_editor => Row { ..row, stage: :declined }
    (:turn_down, :approved) if is_editor => Row { ..row, stage: :retired }
    (:reword(words), _) if is_own => Row { ..row, words, stage: :waiting }
    (:reword(words), :waiting | :approved) if is_editor => Row { ..row, words }
    (:remove, _) if is_own => row
    (:remove, :declined | :retired) if is_editor => row
    else => none
  }
}

fn is_duplicate(row: Row, rows: [Row]) -> Bool {
  row.stage is :waiting | :approved and rows.any(other => {
    other.id != row.id
      and other.stage is :waiting | :approved
      and other.place == row.place
      and other.words.sense == row.words.sense
  })
}

data World { firm: Company, rows: List<Row> = [], may_undo: Set<Person> = Set() }

fn World.client(self, person: Person) -> TestClient {
  match person {
    :ann => @firm.ann
    :fay => @firm.fay
    :sam => @firm.sam
    :admin => @firm.admin
  }
}

fn expect_accepted(reply: Reply, is_fair: Bool) {
  expect if is_fair { reply.status() == 200 } else { 400 <= reply.status() < 500 }
}

fn World.suggest(edit self, author: Person, place: Place, words: Words) {
  row = Row {
    author,
    place,
    words,
    stage: if author == place.editor { :approved } else { :waiting },
  }

  scope_ids: List<Text> = [@firm.finance, @firm.sales, "company"]
  letters = ["PO", "P.O.", "POs"][@rows.size % 3]
  is_fair = not is_duplicate(row, @rows)
  expect_accepted(
    @client(author).post_call(suggestion(letters, words.text, [scope_ids[Int(place)]])),
    is_fair,
  )
  if is_fair {
    @rows.push(Row { ..row, id: newest(@client(author)).entry.id })
  }
}

fn person_for(row: Row, who: Who) -> Person {
  match who {
    :its_editor => row.place.editor
    :its_author => row.author
    :anyone(other) => other
  }
}

fn World.change(edit self, at: Int, who: Who, change: Change) {
  row = copy @rows[at]
  person = person_for(row, who)
  after = changed(row, person, change)
  is_fair = after is some(next) and not is_duplicate(next, @rows)
  expect_accepted(send(@client(person), @shown(row), change), is_fair)
  if is_fair and after is some(next) {
    if change is :remove { _ = @rows.remove(at) } else { @rows[at] = next }
  }
}

fn World.import_sheet(edit self, author: Person, sheet: Sheet) {
  first_new = @rows.size
  var outcomes = List<Text>()
  for (place, words) in sheet {
    same = @rows.filter(it => it.place == place and it.words.sense == words.sense)
    sees_declined = author == place.editor
    if same.any(it => it.stage is :waiting | :approved) {
      outcomes.push("already_there")
    } else if same.any(it => it.stage is :retired or sees_declined or it.author == author) {
      outcomes.push("turned_down")
    } else {
      stage: Stage = if author == place.editor { :approved } else { :waiting }
      outcomes.push(stage.name)
      @rows.push(Row { author, place, words, stage })
    }
  }

  if @rows.size > first_new {
    @may_undo.add(author)
    for at in 0..@rows.size {
      if @rows[at].author == author { @rows[at].is_undoable = at >= first_new }
    }
  }

  client = @client(author)
  text = sheet_of(sheet.map(((place, words)) => "P.O.,{words.text},{place.title}"))
  lines = client.send(Server.importing.preview(text, "company")).lines
  expect lines.map(line => Text(line.outcome.name)) == outcomes
  for i, (place, _) in sheet {
    approved = @rows.count(it => it.place == place and it.stage is :approved)
    expect lines[i].is_tie == (outcomes[i] == "approved" and approved > 1)
  }

  client.send(Server.importing.confirm(Seen.of(lines), "company"))
  newest_first = client.send(Server.suggestions.mine())
  for at in first_new..@rows.size { @rows[at].id = newest_first[@rows.size - 1 - at].entry.id }

  again = client.send(Server.importing.preview(text, "company")).lines
  expect not again.any(line => line.outcome is :approved | :waiting)
}

fn World.undo_import(edit self, person: Person) {
  offer = @client(person).send(Server.undoing.offer())
  expect (offer is not none) == @may_undo.has(person)
  agreed = offer else return

  added = @rows.filter(it => it.author == person and it.is_undoable)
  going = added.filter(it => it.place.editor == person or it.stage is not :approved | :retired)
  tally = Tally { going: going.size, staying: added.size - going.size }
  expect agreed.tally == tally
  expect @client(person).send(Server.undoing.undo(agreed)) == tally
  @rows.retain(it => not going.has(it))
  _ = @may_undo.swap_remove(person)
}

fn World.decide_together(edit self, picks: Picks, who: Who, approves: Bool) {
  var places = List<Int>()
  for pick in picks {
    if not places.has(pick % @rows.size) { places.push(pick % @rows.size) }
  }

  person = person_for(@rows[places[0]], who)
  ticked = places.map(at => @shown(@rows[at]))
  call = if approves {
    Server.batches.approve(ticked)
  } else {
    Server.batches.decline(ticked, "No.")
  }

  is_fair = places.all(at => @rows[at].stage is :waiting and @rows[at].place.editor == person)
  expect_accepted(@client(person).post_call(call), is_fair)
  if is_fair {
    for at in places {
      @rows[at].stage = if approves { :approved } else { :declined }
    }
  }
}

fn World.shown(self, row: Row) -> Shown {
  own = @client(row.author).send(Server.suggestions.mine())
  copy (own.first_where(it => it.entry.id == row.id) else panic("not listed")).entry
}

fn send(client: TestClient, entry: Shown, change: Change) -> Reply {
  match change {
    :approve => client.post_call(Server.review.approve(Seen.of(entry)))
    :turn_down => client.post_call(Server.review.turn_down(Seen.of(entry), "No."))
    :remove => client.post_call(Server.suggestions.remove(Seen.of(entry)))
    :reword(words) => client.post_call(rewording(entry, words.text))
  }
}

fn World.expect_same_for(self, person: Person) {
  glossary = @client(person).send(Server.dictionary.glossary())
  expect glossary.meanings.map(it => "{it.id} {it.used_by} {it.expansion}")
    == @rows
      .filter(it => it.stage is :approved)
      .map(it => "{it.id} {it.place.title} {it.words.text}")

  var expected = List<Text>()
  for row in @rows {
    is_involved = person == row.author or person == row.place.editor
    if row.stage is :declined and not is_involved { continue }
    reason = if is_involved and row.stage is :declined | :retired { "No." } else { "" }
    expected.push("{row.id} {row.stage.name} {row.words.text} {reason}")
  }

  found = @client(person).send(Server.dictionary.look_up("PO")).map(it => {
    "{it.entry.id} {it.entry.status.name} {it.entry.wording.expansion} {it.reason else ""}"
  })

  expect found.sorted() == expected
}

fn play_steps(steps: [Step]) {
  play(() => {
    var world = World { firm: Company() }
    world.suggest(:ann, :finance, :order)
    world.suggest(:fay, :finance, :office)
    for step in steps {
      match step {
        :suggest(author, place, words) => world.suggest(author, place, words)
        :change(row, who, what) => if not world.rows.is_empty() {
          world.change(row % world.rows.size, who, what)
        }
        :import_sheet(author, sheet) => world.import_sheet(author, sheet)
        :undo_import(person) => world.undo_import(person)
        :decide_together(picks, who, approves) => if not world.rows.is_empty() {
          world.decide_together(picks, who, approves)
        }
        :crash => {
          kill()
          start([])
        }
      }

      for person in Person.all { world.expect_same_for(person) }
    }

    // Few generated imports would be undone otherwise.
    for person in Person.all {
      world.undo_import(person)
      world.expect_same_for(person)
    }
  })
}

test "the server agrees with a plain list of meanings" (steps: Steps) {
  set_time_limit(2m)
  play_steps(steps)
}

test "a meaning can't be reworded into one that its department has" {
  play_steps([
    :change(0, :its_author, :reword(:office)),
    :change(1, :its_editor, :reword(:shouted)),
  ])
}

test "a sheet that was declined together comes back only from someone who can't know that" {
  sheet: Sheet = [(:sales, :order), (:sales, :office), (:sales, :shouted)]
  play_steps([
    :import_sheet(:ann, sheet),
    :decide_together([2, 3], :its_editor, false),
    :import_sheet(:ann, sheet),
    :import_sheet(:sam, sheet),
    :import_sheet(:fay, sheet),
    :decide_together([4, 5], :its_editor, true),
  ])
}

test "an undo after each kind of decision takes just what it may" {
  who = each(Person.ann, Person.sam, Person.admin)
  play_steps([
    :import_sheet(who, [
      (:sales, :order), (:sales, :office), (:company, :order), (:company, :office),
    ]),
    :change(2, :its_editor, :approve),
    :change(3, :its_editor, :turn_down),
    :change(4, :its_editor, :approve),
    :change(4, :its_editor, :turn_down),
    :undo_import(who),
    :import_sheet(who, [(:sales, :order), (:sales, :office), (:company, :order)]),
  ])
}
