// Suggesting meanings, and reading back what's in someone's name.
import calls { Edit, ExportCall, Seen }
import test_tabs { BrowserTab, role }
import server/scenarios { TestClient }
import ../../share/meanings { Wording }
import ../listing { Listed, Shown }
import ../review
import ../suggestions
import ./company { Company }

pub fn suggestion(letters: Str, expansion: Str, scope_ids: List<Text>) -> ExportCall<List<Text>> {
  Server.suggestions.add(letters, Wording { expansion }, scope_ids)
}

// It's approved at once if its author is the scope's editor.
pub fn suggested(author: TestClient, letters: Str, expansion: Str, scope_id: Str) -> Shown {
  _ = author.send(suggestion(letters, expansion, [scope_id]))
  newest(author).entry
}

pub fn newest(author: TestClient) -> Listed { copy author.send(Server.suggestions.mine())[0] }

// What's in this person's name, oldest first.
pub fn saved_by(author: TestClient) -> List<Text> {
  author.send(Server.suggestions.mine()).reversed().map(it => {
    "{it.entry.letters} {it.used_by} {it.entry.status.name} {it.editor else ""}".trim()
  })
}

// This person's entries that have any of these letters, oldest first.
pub fn all_own(author: TestClient, letters: [Str]) -> List<Shown> {
  entries = author.send(Server.suggestions.mine()).reversed().map(it => it.entry)
  entries.filter(it => letters.has(it.letters))
}

pub fn own(author: TestClient, letters: Str) -> Shown { all_own(author, [letters])[0] }

pub fn rewording(entry: Shown, expansion: Str) -> ExportCall<Wording> {
  Server.suggestions.reword(entry.id, Edit.of(entry.wording, Wording { expansion }))
}

pub fn approve_for_finance(firm: Company, author: TestClient, letters: Str) {
  firm.fay.send(Server.review.approve(Seen.of(own(author, letters))))
}

pub fn fill_in(tab: BrowserTab, letters: Str, expansion: Str, users: [Str]) {
  tab.click("Suggest a meaning")
  tab.type("Letters", letters)
  tab.type("Stands for", expansion)
  for name in users {
    tab.type("Used by", name)
    tab.click(role(:option, name))
  }

  tab.focus("Stands for")
}
