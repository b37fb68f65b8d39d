// The buttons on an entry. Each decision passes the entry as the person saw it, so that it's
// refused if someone else has changed it since.
import calls
import ../../src/listing { Listed }
import ../../src/review

pub view EntryActions(listed: Listed) {
  live decision = calls.deciding_on(listed.entry)
  live subject = "{listed.entry.wording.expansion} for {listed.used_by}"
  live turn_down_verb = if listed.entry.status is :approved { "Retire" } else { "Decline" }

  <div class="row tight">
    if listed.actions.has(:approve) {
      <button
        class="small primary"
        aria-label="Approve {@subject}"
        on.click={await Server.review.approve(@decision.seen)}
      >
        "Approve"
      </button>
    }
    if listed.actions.has(:turn_down) {
      <button
        class="small"
        aria-label="{@turn_down_verb} {@subject}"
        on.click={await Server.review.turn_down(@decision.seen)}
      >
        {@turn_down_verb}
      </button>
    }
  </div>
}
