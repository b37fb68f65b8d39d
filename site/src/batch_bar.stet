// Ticking suggestions in the queue, and deciding them together.
import calls { CallError }
import icons { Icon }
import widgets/menus
import widgets/toasts
import ../../share/batch_size { max_batch }
import ../../src/batches
import ../../src/entry { Reason }
import ../../src/listing { Shown }
import ../../src/review { Desk }
import ./entry_dialogs { ReasonDialog }

// Each ticked suggestion as it was when it was ticked, by its id. It's decided as that, or not at
// all.
pub type Ticks = Map<Text, Shown>

// Stops when the batch is full.
pub fn tick(edit ticks: Ticks, entries: [Shown]) {
  for entry in entries {
    if ticks.size < max_batch and not ticks.has(entry.id) { ticks[entry.id] = entry }
  }
}

// `blameless` are the batch's other suggestions.
data Refusal { message: Text, faults: List<Text>, blameless: List<Shown> }

fn refusal_of(error: CallError, ticked: [Shown]) -> Refusal? {
  faults = try error.others
  at_fault = Set.of(faults.filter_map(fault => fault.field))
  Refusal {
    message: error.message,
    faults: faults.map(fault => fault.message),
    blameless: ticked.filter(entry => not at_fault.has(entry.id)),
  }
}

pub view BatchBar(desk: Desk, edit ticks: Ticks) {
  live amount = @ticks.size.with_noun("suggestion")
  var refusal: Refusal? = none
  var is_declining = false

  // They're approved unless there's a reason to decline them.
  fn decide(reason: Reason?) {
    ticked = @ticks.values()
    @refusal = none
    {
      if reason is some(why) {
        await Server.batches.decline(ticked, why)
      } else {
        await Server.batches.approve(ticked)
      }

      verb = if reason is none { "Approved" } else { "Declined" }
      toasts.show("{verb} {ticked.size.with_noun("suggestion")}.", kind: :success)
    } catch error {
      @refusal = refusal_of(error, ticked) else fail error
    }

    for entry in ticked { _ = @ticks.swap_remove(entry.id) }
  }

  if desk.waiting.is_empty() and @ticks.is_empty() and @refusal is none { return }

  <div class="batch-bar">
    <div class="row tight">
      <TickMenu desk={desk} on.pick={tick(edit @ticks, value)} on.clear={@ticks = Ticks()}/>
      <button class="primary end" disabled={@ticks.is_empty()} on.click={await decide(none)}>
        "Approve {@ticks.size.with_commas()} ticked"
      </button>
      <button
        disabled={@ticks.is_empty()}
        on.click={
          @is_declining = true
          @refusal = none
        }
      >
        "Decline ticked"
      </button>
    </div>
    if @ticks.size == max_batch {
      <small class="muted">"That’s as many as can be decided at once."</small>
    }
    if not @is_declining {
      <RefusalNotice refusal={edit @refusal} ticks={edit @ticks}/>
    }
  </div>

  // This stays open after a refusal, so that her reason can still go to the others.
  if @is_declining {
    <ReasonDialog
      verb="Decline them"
      question={if @ticks.is_empty() { "Nothing is ticked" } else { "Decline {@amount}?" }}
      readers="each one’s author and its editors"
      is_ready={not @ticks.is_empty()}
      on.send={await decide(value.reason)}
      on.close={@is_declining = false}
    >
      <RefusalNotice refusal={edit @refusal} ticks={edit @ticks}/>
    </ReasonDialog>
  }
}

view TickMenu(desk: Desk, on.pick: List<Shown>, on.clear) {
  live waiting = desk.waiting.map(proposal => proposal.listed.entry)

  <menus.Menu>
    view label() { "Tick" <Icon name={icons.chevron_down}/> }
    <menus.MenuItem on.click={on.pick(@waiting)}>
      "All ({@waiting.size.with_commas()})"
    </menus.MenuItem>
    for author in desk.authors key author.waiting_ids[0] {
      <menus.MenuItem
        on.click={
          ids = Set.of(author.waiting_ids)
          on.pick(@waiting.filter(entry => ids.has(entry.id)))
        }
      >
        "All from {author.name} ({author.waiting_ids.size.with_commas()})"
      </menus.MenuItem>
    }
    <menus.MenuItem on.click={on.clear()}>"None"</menus.MenuItem>
  </menus.Menu>
}

view RefusalNotice(edit refusal: Refusal?, edit ticks: Ticks) {
  shown = @refusal else return

  <div class="alert warning batch-refusal" role="alert">
    <strong>{shown.message}</strong>
    <ul tabindex="0">
      for i, fault in shown.faults key i { <li>{fault}</li> }
    </ul>
    <div class="row tight">
      if not shown.blameless.is_empty() {
        <button
          type="button"
          class="small"
          on.click={
            tick(edit @ticks, shown.blameless)
            @refusal = none
          }
        >
          "Tick the other {shown.blameless.size.with_commas()} again"
        </button>
      }
      <button type="button" class="small ghost" on.click={@refusal = none}>"Dismiss"</button>
    </div>
  </div>
}
