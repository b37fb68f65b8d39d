// One department's entry, with its history and whatever this person may do to it.
import widgets/relative_time { RelativeTime }
import ../../src/entry { Status }
import ../../src/listing { Listed }
import ./entry_actions { EntryActions }

pub view EntryCard(listed: Listed, lead: view(), children: view()) {
  live entry = listed.entry

  <li class="card entry" tabindex="-1">
    lead()
    <div class="entry-text">
      <h3>
        <a class="letters" href="/dictionary/{@entry.letters}">{@entry.letters}</a>
        " {@entry.wording.expansion}"
      </h3>
      if not @entry.wording.note.is_empty() { <p>{@entry.wording.note}</p> }
      <p class="entry-facts">
        <span class="badge">{listed.used_by}</span>
        <StatusLabel status={@entry.status}/>
        <History listed={listed}/>
      </p>
      if listed.reason is some(reason) and listed.editor is some(editor) {
        <p class="reason">"{editor}: “{reason}”"</p>
      }
      children()
    </div>
    <EntryActions listed={listed}/>
  </li>
}

view StatusLabel(status: Status) {
  match status {
    :waiting => <span class="status warning">"Waiting"</span>
    :approved => <span class="status success">"Approved"</span>
    :declined => <span class="status danger">"Declined"</span>
    :retired => <span class="status">"Retired"</span>
  }
}

view History(listed: Listed) {
  <small class="muted">
    "Suggested by {listed.author} " <RelativeTime at={listed.suggested_at} is_past={true}/>
    if listed.editor is some(editor) and listed.entry.decided_at is some(decided_at) {
      ", {listed.entry.status.name} by {editor} " <RelativeTime at={decided_at} is_past={true}/>
    }
  </small>
}
