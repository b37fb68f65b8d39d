// How the notes fit the window, as measured in Chromium.
import test_tabs { BrowserTab, css }
import server/scenarios
import ../main { play }
import ../support/company { Company }
import ../support/entries { suggested }
import ../support/reader { reading }

with scenarios, test_tabs

// A line of the notes is about 20 pixels high.
const two_lines_high = 32.0

fn expect_letters_clear_of_notes(tab: BrowserTab) {
  notes = tab.bounding_boxes(css(".margin li > div"))
  for letters in tab.bounding_boxes(css(".margin li > strong")) {
    expect not notes.any(note => note.overlaps(letters))
  }

  expect not tab.overflows_horizontally(css("html, .margin li, .margin li > *"))
}

test "eight letters stay on one line in the notes" {
  play(() => {
    tab = reading(Company().ann, "EBITDARM", "Finance")
    for width in [1280, 390] {
      tab.resize(width, 800)
      expect tab.bounding_box(css(".margin .unexplained strong", text: "EBITDARM")).height
        < two_lines_high
      expect_letters_clear_of_notes(tab)
    }
  })
}

test "the widest letters fit in every kind of note" {
  play(() => {
    firm = Company()
    _ = suggested(firm.fay, "MMMMMMMM", "Monthly management meeting", firm.finance)
    _ = suggested(firm.sam, "MMMMMMMM", "Marketing mix model", firm.sales)
    _ = suggested(firm.admin, "WWW-WW/W", "Worldwide warehouse", "company")
    _ = suggested(firm.admin, "WWW-WW/W", "Weekly wages", "company")
    memo = "MMMMMMMM WWW-WW/W ЩЩЩЩЩЩЩЩ WWWWWWWW QUARTER HR {"W".repeat(16)}"
    _ = suggested(firm.sam, "W".repeat(16), "The longest that can be saved", firm.sales)
    tab = reading(firm.ann, memo, "Finance")

    // The notes are narrowest on a phone, and at 960, where they first move beside the memo.
    for width in [1280, 960, 390, 320] {
      tab.resize(width, 800)
      boxes = tab.bounding_boxes(css(".margin li > strong"))
      expect boxes.size == 9
      for i, letters in tab.texts(css(".margin li > strong")) {
        expect letters.char_count() > 8 or boxes[i].height < two_lines_high
      }

      expect_letters_clear_of_notes(tab)
    }
  })
}
