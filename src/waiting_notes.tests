// When the note on an unexplained acronym says that a suggestion is waiting.
import test_tabs { BrowserTab, css }
import server/scenarios { becomes_true }
import ./company { Company, suggested }
import ./main { play }
import ./reader_scenes { choose, reading }

with scenarios, test_tabs

const nobody = "Nobody has explained this."
const waiting = "A suggestion is waiting for approval."

const sources: [Str] = ["Finance", "Company-wide", "Sales", "I’m not sure"]

fn notes_by_source(tab: BrowserTab) -> List<Text> {
  var notes = List<Text>()
  for source in sources {
    choose(tab, source)
    notes.append(tab.texts(css(".gap p")))
  }

  notes
}

test "a suggestion is only said to be waiting beside memos that it would apply to" {
  play(() => {
    firm = Company()
    _ = suggested(firm.ann, "GL", "Green light", firm.sales)
    tab = reading(firm.ann, "Post it to the GL.", "Finance")
    expect notes_by_source(tab) == [nobody, nobody, waiting, waiting]

    choose(tab, "Finance")
    _ = suggested(firm.ann, "GL", "Green light", "company")
    expect becomes_true(5s, () => tab.is_visible(waiting))
    expect notes_by_source(tab) == [waiting, waiting, waiting, waiting]
  })
}

test "another department's meaning is a hint, and its suggestion isn't mentioned" {
  play(() => {
    firm = Company()
    _ = suggested(firm.sam, "AE", "Account executive", firm.sales)
    _ = suggested(firm.ann, "AE", "Area expert", firm.sales)
    expect reading(firm.ann, "Ask the AE.", "Finance").texts(css(".margin .unexplained li"))
      == ["AE Only explained elsewhere: Explain Account executive Sales"]
  })
}
