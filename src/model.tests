// Plays generated steps on the real server and on a plain list, which is written from NOTES.md.
// The proofs say what can't be saved. This says that each fair request does just what was asked.
import calls { Edit, Seen }
import server/scenarios { Reply, TestClient, kill, start }
import ../share/meanings { Wording }
import ./company { Company, newest, suggestion }
import ./dictionary
import ./listing { Shown }
import ./main { play }
import ./review
import ./suggestions

with scenarios

type Person = ann | fay | sam | admin

table Place | title: Str     | editor: Person {
  finance   | "Finance"      | :fay
  sales     | "Sales"        | :sam
  company   | "Company-wide" | :admin
}

// Wordings that have the same `sense` are duplicates.
table Words | text: Str        | sense: Int {
  order     | "Purchase order" | 1
  shouted   | "PURCHASE-ORDER" | 1
  office    | "Post office"    | 2
}

type Stage = waiting | approved | declined | retired
data Row { id: Text = "", author: Person, place: Place, words: Words, stage: Stage }

// Most steps would be refused if their people were drawn at random.
type Who = its_editor | its_author | anyone(Person)
type Change = approve | turn_down | reword(Words) | remove
type Step = suggest(Person, Place, Words) | change(row: u8, who: Who, what: Change) | crash
type Steps = List<Step> where it.size <= 24

// The row after a change, or none if it's refused. A row that may be removed is returned as it is.
fn changed(row: Row, person: Person, change: Change) -> Row? {
  is_editor = person == row.place.editor
  is_own = person == row.author and row.stage is :waiting | :declined
  match (change, row.stage) {
    (:approve, :waiting | :declined | :retired) if is_editor => Row { ..row, stage: :approved }
    (:turn_down, :waiting) if is_editor => Row { ..row, stage: :declined }
    (:turn_down, :approved) if is_editor => Row { ..row, stage: :retired }
    (:reword(words), _) if is_own => Row { ..row, words, stage: :waiting }
    (:reword(words), :waiting | :approved) if is_editor => Row { ..row, words }
    (:remove, _) if is_own => row
    (:remove, :declined | :retired) if is_editor => row
    else => none
  }
}

fn is_duplicate(row: Row, rows: [Row]) -> Bool {
  row.stage is :waiting | :approved and rows.any(other => {
    other.id != row.id
      and other.stage is :waiting | :approved
      and other.place == row.place
      and other.words.sense == row.words.sense
  })
}

data World { firm: Company, rows: List<Row> = [] }

fn World.client(self, person: Person) -> TestClient {
  match person {
    :ann => @firm.ann
    :fay => @firm.fay
    :sam => @firm.sam
    :admin => @firm.admin
  }
}

fn expect_accepted(reply: Reply, is_fair: Bool) {
  expect if is_fair { reply.status() == 200 } else { 400 <= reply.status() < 500 }
}

fn World.suggest(edit self, author: Person, place: Place, words: Words) {
  row = Row {
    author,
    place,
    words,
    stage: if author == place.editor { :approved } else { :waiting },
  }

  scope_ids: List<Text> = [@firm.finance, @firm.sales, "company"]
  letters = ["PO", "P.O.", "POs"][@rows.size % 3]
  is_fair = not is_duplicate(row, @rows)
  expect_accepted(
    @client(author).post_call(suggestion(letters, words.text, [scope_ids[Int(place)]])),
    is_fair,
  )
  if is_fair {
    @rows.push(Row { ..row, id: newest(@client(author)).entry.id })
  }
}

fn World.change(edit self, at: Int, who: Who, change: Change) {
  row = copy @rows[at]
  person = match who {
    :its_editor => row.place.editor
    :its_author => row.author
    :anyone(other) => other
  }

  after = changed(row, person, change)
  is_fair = after is some(next) and not is_duplicate(next, @rows)
  expect_accepted(send(@client(person), @shown(row), change), is_fair)
  if is_fair and after is some(next) {
    if change is :remove { _ = @rows.remove(at) } else { @rows[at] = next }
  }
}

fn World.shown(self, row: Row) -> Shown {
  own = @client(row.author).send(Server.suggestions.mine())
  copy (own.first_where(it => it.entry.id == row.id) else panic("not listed")).entry
}

fn send(client: TestClient, entry: Shown, change: Change) -> Reply {
  match change {
    :approve => client.post_call(Server.review.approve(Seen.of(entry)))
    :turn_down => client.post_call(Server.review.turn_down(Seen.of(entry), "No."))
    :remove => client.post_call(Server.suggestions.remove(Seen.of(entry)))
    :reword(words) => {
      rewording = Edit.of(entry.wording, Wording { expansion: words.text })
      client.post_call(Server.suggestions.reword(entry.id, rewording))
    }
  }
}

fn World.expect_same_for(self, person: Person) {
  glossary = @client(person).send(Server.dictionary.glossary())
  expect glossary.meanings.map(it => "{it.id} {it.used_by} {it.expansion}")
    == @rows
      .filter(it => it.stage is :approved)
      .map(it => "{it.id} {it.place.title} {it.words.text}")

  var expected = List<Text>()
  for row in @rows {
    is_involved = person == row.author or person == row.place.editor
    if row.stage is :declined and not is_involved { continue }
    reason = if is_involved and row.stage is :declined | :retired { "No." } else { "" }
    expected.push("{row.id} {row.stage.name} {row.words.text} {reason}")
  }

  found = @client(person).send(Server.dictionary.look_up("PO")).map(it => {
    "{it.entry.id} {it.entry.status.name} {it.entry.wording.expansion} {it.reason else ""}"
  })

  expect found.sorted() == expected
}

fn play_steps(steps: [Step]) {
  play(() => {
    var world = World { firm: Company() }
    world.suggest(:ann, :finance, :order)
    world.suggest(:fay, :finance, :office)
    for step in steps {
      match step {
        :suggest(author, place, words) => world.suggest(author, place, words)
        :change(row, who, what) => if not world.rows.is_empty() {
          world.change(row % world.rows.size, who, what)
        }
        :crash => {
          kill()
          start([])
        }
      }

      for person in Person.all { world.expect_same_for(person) }
    }
  })
}

test "the server agrees with a plain list of meanings" (steps: Steps) {
  set_time_limit(2m)
  play_steps(steps)
}

test "a meaning can't be reworded into one that its department has" {
  play_steps([
    :change(0, :its_author, :reword(:office)),
    :change(1, :its_editor, :reword(:shouted)),
  ])
}
