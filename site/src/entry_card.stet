// One department's entry, with its history and whatever this person may do to it.
import widgets/relative_time { RelativeTime }
import ../../src/entry { Status }
import ../../src/listing { Listed }
import ./entry_actions { EntryActions }

const always_drawn = 100

// An import can bring thousands of cards, so the later ones are only drawn when they're near the
// window. Those forget what they showed once they're scrolled away, which a short list is spared.
pub view Cards<T>(items: [T], id_of: fn(T) -> Text, card: view(T)) {
  for item in items[..min(items.size, always_drawn)] key id_of(item) { card(item) }
  if items.size > always_drawn {
    for item in items[always_drawn..] key id_of(item) row_height 120 { card(item) }
  }
}

pub view EntryCard(listed: Listed, lead: view(), children: view()) {
  live entry = listed.entry

  <li class="card entry" tabindex="-1">
    lead()
    <div class="entry-text">
      <h3>
        <a class="letters" href="/dictionary/{@entry.letters}">{@entry.letters}</a>
        " {@entry.wording.expansion}"
      </h3>
      if not @entry.wording.note.is_empty() { <p>{@entry.wording.note}</p> }
      <p class="entry-facts">
        <span class="badge">{listed.used_by}</span>
        <StatusLabel status={@entry.status}/>
        <History listed={listed}/>
      </p>
      if listed.reason is some(reason) and listed.editor is some(editor) {
        <p class="reason">"{editor}: “{reason}”"</p>
      }
      children()
    </div>
    <EntryActions listed={listed}/>
  </li>
}

view StatusLabel(status: Status) {
  match status {
    :waiting => <span class="status warning">"Waiting"</span>
    :approved => <span class="status success">"Approved"</span>
    :declined => <span class="status danger">"Declined"</span>
    :retired => <span class="status">"Retired"</span>
  }
}

view History(listed: Listed) {
  <small class="muted">
    "Suggested by {listed.author} " <RelativeTime at={listed.suggested_at} is_past={true}/>
    if listed.editor is some(editor) and listed.entry.decided_at is some(decided_at) {
      ", {listed.entry.status.name} by {editor} " <RelativeTime at={decided_at} is_past={true}/>
    }
  </small>
}
