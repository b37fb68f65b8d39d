// The buttons on an entry. Each decision passes the entry as the person saw it, so that it's
// refused if someone else has changed it since.
import calls
import widgets/dialog
import ../../src/listing { Listed }
import ../../src/review

pub view EntryActions(listed: Listed) {
  live decision = calls.deciding_on(listed.entry)
  live subject = "{listed.entry.wording.expansion} for {listed.used_by}"
  live turn_down_verb = if listed.entry.status is :approved { "Retire" } else { "Decline" }
  var is_turning_down = false

  <div class="row tight">
    if listed.actions.has(:approve) {
      <button
        class="small primary"
        aria-label="Approve {@subject}"
        on.click={await Server.review.approve(@decision.seen)}
      >
        "Approve"
      </button>
    }
    if listed.actions.has(:turn_down) {
      <button
        class="small"
        aria-label="{@turn_down_verb} {@subject}"
        on.click={@is_turning_down = true}
      >
        {@turn_down_verb}
      </button>
    }
  </div>
  if @is_turning_down {
    <dialog.AlertDialog aria-label="Turning down" on.close={@is_turning_down = false}>
      <form
        on.submit={
          await Server.review.turn_down(@decision.seen, form)
          @is_turning_down = false
        }
      >
        <h2>"{@turn_down_verb} “{listed.entry.wording.expansion}”?"</h2>
        <label>"Reason" <textarea name="reason" rows="3" required></textarea></label>
        <p class="muted">"Only {listed.author} and this meaning’s editors will see the reason."</p>
        <footer>
          <button type="button" on.click={@is_turning_down = false}>"Cancel"</button>
          <button class="danger">"{@turn_down_verb} it"</button>
        </footer>
      </form>
    </dialog.AlertDialog>
  }
}
