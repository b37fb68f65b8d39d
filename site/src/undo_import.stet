// The button that takes back a person's latest import, and what she's told about it.
import calls
import locale
import widgets/dialog
import ../../src/undoing { Tally }

pub view UndoImport(is_offered: Bool, on.undone: Tally, ...button) {
  fn undo() {
    // This isn't a live query, since her answer has to be for the import that she was asked about.
    offer =
      await Server.undoing.offer() else fail calls.invalid("That import has already been undone.")
    is_sure = await dialog.confirm(
      "Undo your latest import?",
      detail: "You made it on {locale.date_time(offer.imported_at)}. "
        + "{offer.tally.going.with_noun("meaning")} will be removed.{why_some_stay(offer.tally)}",
      accept: "Undo it",
      is_destructive: true,
    )
    if is_sure { await on.undone(await Server.undoing.undo(offer)) }
  }

  if is_offered { <button on.click={await undo()} ...>"Undo import"</button> }
}

pub fn report(tally: Tally) -> Text {
  amount = tally.going.with_noun("meaning was", "meanings were")
  "Import undone: {amount} removed.{why_some_stay(tally)}"
}

fn why_some_stay(tally: Tally) -> Text {
  if tally.staying == 0 { return "" }
  " {tally.staying.with_commas()} will stay, "
    + "since a meaning that has been approved can only be removed by its editor."
}
