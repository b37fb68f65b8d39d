// The form for suggesting a meaning, which any screen can open.
import text_search
import widgets/combobox
import widgets/dialog
import widgets/toasts
import ../../share/meanings { Scope, company_wide }
import ../../src/departments { Department }
import ../../src/suggestions
import ./layout { Field }

// What the form starts with.
data Prefill { letters: Text, scope: Scope? }

var opened: Prefill? = none

pub fn open(letters: Str = "", scope: Scope? = none) { @opened = Prefill { letters, scope } }

pub view SuggestDialog(choices: [Department]) {
  if @opened is some(prefill) {
    <dialog.AlertDialog aria-label="Suggestion" on.close={@opened = none}>
      <SuggestForm prefill={prefill} choices={choices}/>
    </dialog.AlertDialog>
  }
}

view SuggestForm(prefill: Prefill, choices: [Department]) {
  // The letters may have come from a memo, so they aren't kept on the device.
  // allow(unchecked-edit): This only adds a meaning, and replaces nothing.
  <form
    data-never-store=""
    autocomplete="off"
    on.submit={
      undecided = await Server.suggestions.add(form)
      toasts.show(thanks(undecided), kind: :success)
      @opened = none
    }
  >
    <h2>"Suggest a meaning"</h2>
    <div class="letters-and-words">
      <Field label="Letters" name="letters" value={prefill.letters} required/>
      <Field
        label="Stands for"
        name="expansion"
        required
        autofocus={not prefill.letters.is_empty()}
      />
    </div>
    <ScopePicker first={prefill.scope} choices={choices}/>
    <label>
      "Note (optional)"
      <textarea name="note" rows="2" placeholder="What would a newcomer need to know?"></textarea>
    </label>
    <footer>
      <button type="button" on.click={@opened = none}>"Cancel"</button>
      <button class="primary">"Suggest"</button>
    </footer>
  </form>
}

fn thanks(undecided: [Text]) -> Text {
  if undecided.is_empty() { return "Added to the dictionary." }
  "Sent for approval: {undecided.join(", ")}."
}

fn scope_options(choices: [Department]) -> List<combobox.Option> {
  [combobox.Option { value: Scope.company.id(), label: company_wide }]
    + choices.map(department => combobox.Option { value: department.id, label: department.name })
}

view ScopePicker(first: Scope?, choices: [Department]) {
  var chosen = scope_options(choices).filter(option => option.value == first?.id())
  var search = ""

  <fieldset name="scope_ids" class="stack tight">
    <label for="used-by">"Used by"</label>
    <combobox.MultiSelect
      id="used-by"
      name="scope_ids"
      placeholder="Add a department"
      chosen={@chosen}
      options={scope_options(choices).filter(option => text_search.contains(option.label, @search))}
      on.search={@search = value}
      on.change={@chosen = value}
    />
    <small class="muted">"Each department’s editor decides for that department."</small>
  </fieldset>
}
