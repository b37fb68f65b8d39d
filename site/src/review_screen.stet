// An editor's queue. For anyone else the query is refused, and they get the error page.
import widgets/tabs
import ../../share/batch_size { max_batch }
import ../../src/review { Proposal, Rivals }
import ./batch_bar { BatchBar, Ticks }
import ./entry_card { Cards, EntryCard }
import ./shell { Shell }

type Tray = waiting | decided

view ReviewScreen(edit tray: Tray = :waiting) at "/review" in Shell {
  live desk = await Server.review.desk()
  var ticks = Ticks()

  <title>"Review"</title>
  <hgroup>
    <h1>"Review"</h1>
    <p>"You decide on {@desk.scope_names.join(" and ")} meanings."</p>
  </hgroup>
  <tabs.Tabs
    id="trays"
    aria-label="Trays"
    items={Tray.all}
    selected={@tray}
    on.select={@tray = value}
  >
    view label(tab) {
      if tab is :waiting { "Waiting ({@desk.waiting.size})" } else { "Recently decided" }
    }
  </tabs.Tabs>
  <tabs.Panel id="trays">
    if @tray is :waiting { <BatchBar desk={@desk} ticks={edit @ticks}/> }
    <ul class="entries" tabindex="-1">
      if @tray is :waiting {
        <Cards items={@desk.waiting} id_of={proposal => proposal.listed.entry.id}>
          view card(proposal) { <ProposalCard proposal={proposal} ticks={edit @ticks}/> }
        </Cards>
        if @desk.waiting.is_empty() { <li class="empty">"Nothing is waiting for you."</li> }
      } else {
        for listed in @desk.decided key listed.entry.id { <EntryCard listed={listed}/> }
        if @desk.decided.is_empty() { <li class="empty">"Nothing has been decided yet."</li> }
      }
    </ul>
  </tabs.Panel>
}

view ProposalCard(proposal: Proposal, edit ticks: Ticks) {
  live entry = proposal.listed.entry
  live is_ticked = @ticks.has(@entry.id)

  <EntryCard listed={proposal.listed}>
    view lead() {
      <label class="tick">
        <input
          type="checkbox"
          aria-label="Tick {@entry.wording.expansion} for {proposal.listed.used_by}"
          checked={@is_ticked}
          disabled={not @is_ticked and @ticks.size == max_batch}
          on.change={
            if checked {
              batch_bar.tick(edit @ticks, [@entry])
            } else {
              _ = @ticks.swap_remove(@entry.id)
            }
          }
        />
      </label>
    }
    <Effects
      lead="If you approve it, memos will show it side by side with"
      rivals={proposal.ties_with}
    />
    <Effects
      lead="In memos from {proposal.listed.used_by}, it will come before the company-wide"
      rivals={proposal.overrides}
    />
  </EntryCard>
}

view Effects(lead: Str, rivals: Rivals) {
  for rival in rivals.named { <p class="effect">"{lead} “{rival}”."</p> }
  if rivals.unnamed > 0 {
    <p class="effect">"The same goes for {rivals.unnamed.with_noun("other", "others")}."</p>
  }
}
