// The buttons on an entry. Each decision passes the entry as the person saw it, so that it's
// refused if someone else has changed it since.
import calls
import widgets/dialog
import ../../src/listing { Listed }
import ../../src/review
import ../../src/suggestions
import ./entry_dialogs { ReasonDialog, RewordDialog }

pub view EntryActions(listed: Listed) {
  live decision = calls.deciding_on(listed.entry)
  live status = listed.entry.status
  live turn_down_verb = if @status is :approved { "Retire" } else { "Decline" }
  live remove_verb = if @status is :waiting { "Withdraw" } else { "Delete" }
  var is_turning_down = false, is_rewording = false

  <div class="row tight">
    if listed.actions.has(:approve) {
      <Button
        verb="Approve"
        listed={listed}
        class.primary={@status is :waiting}
        on.click={await Server.review.approve(@decision.seen)}
      />
    }
    if listed.actions.has(:reword) {
      <Button verb="Reword" listed={listed} on.click={@is_rewording = true}/>
    }
    if listed.actions.has(:turn_down) {
      <Button verb={@turn_down_verb} listed={listed} on.click={@is_turning_down = true}/>
    }
    if listed.actions.has(:remove) {
      <Button
        verb={@remove_verb}
        listed={listed}
        on.click={
          question = "{@remove_verb} “{listed.entry.wording.expansion}”?"
          if await dialog.confirm(question, accept: "{@remove_verb} it", is_destructive: true) {
            await Server.suggestions.remove(@decision.seen)
          }
        }
      />
    }
  </div>
  if @is_rewording {
    <RewordDialog listed={listed} on.close={@is_rewording = false}/>
  }
  if @is_turning_down {
    <ReasonDialog
      verb="{@turn_down_verb} it"
      question="{@turn_down_verb} “{listed.entry.wording.expansion}”?"
      readers="{listed.author} and this meaning’s editors"
      on.send={await Server.review.turn_down(@decision.seen, value.reason)}
      on.close={@is_turning_down = false}
    />
  }
}

// A list has many of each button, so its label says which entry it's for.
view Button(verb: Str, listed: Listed, ...button) {
  <button
    class="small"
    aria-label="{verb} {listed.entry.wording.expansion} for {listed.used_by}"
    ...
  >
    {verb}
  </button>
}
