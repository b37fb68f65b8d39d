// What a member has suggested, and what the editors made of it.
import ../../src/suggestions
import ./entry_card { Cards, EntryCard }
import ./shell { Shell }
import ./suggest_dialog

view SuggestionsScreen() at "/suggestions" in Shell {
  live mine = await Server.suggestions.mine()

  <title>"Your suggestions"</title>
  <header>
    <hgroup>
      <h1>"Your suggestions"</h1>
      <p>"A meaning is used in memos once its department’s editor has approved it."</p>
    </hgroup>
    <button class="primary" on.click={suggest_dialog.open()}>"Suggest a meaning"</button>
  </header>
  if @mine.is_empty() {
    <p class="empty">
      "You haven’t suggested anything yet. Which letters puzzled you in your first week?"
    </p>
  }
  <ul class="entries" tabindex="-1">
    <Cards items={@mine} id_of={listed => listed.entry.id}>
      view card(listed) { <EntryCard listed={listed}/> }
    </Cards>
  </ul>
}
