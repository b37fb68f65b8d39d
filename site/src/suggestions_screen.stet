// What a member has suggested, and what the editors made of it.
import ../../src/suggestions
import ../../src/undoing { Tally }
import ./entry_card { Cards, EntryCard }
import ./shell { Shell }
import ./suggest_dialog
import ./undo_import { UndoImport }

view SuggestionsScreen() at "/suggestions" in Shell {
  live mine = await Server.suggestions.mine()
  live offer = await Server.undoing.offer()
  var undone: Tally? = none

  <title>"Your suggestions"</title>
  <header>
    <hgroup>
      <h1>"Your suggestions"</h1>
      <p>"A meaning is used in memos once its department’s editor has approved it."</p>
    </hgroup>
    <div class="row tight">
      <UndoImport is_offered={@offer is not none} on.undone={@undone = value}/>
      <button class="primary" on.click={suggest_dialog.open()}>"Suggest a meaning"</button>
    </div>
  </header>
  if @undone is some(tally) {
    <p class="alert" role="status" tabindex="-1" autofocus>{undo_import.report(tally)}</p>
  }
  if @mine.is_empty() {
    <p class="empty">
      "You haven’t suggested anything yet. Which letters puzzled you in your first week?"
    </p>
  }
  <ul class="entries" tabindex="-1">
    <Cards items={@mine} id_of={listed => listed.entry.id}>
      view card(listed) { <EntryCard listed={listed}/> }
    </Cards>
  </ul>
}
