// Bringing in a glossary: choosing a sheet, reading its preview, and confirming it.
import calls { Seen }
import uploads
import ../../share/meanings { Scope, company_wide }
import ../../share/sheet { Unreadable }
import ../../src/account
import ../../src/departments { Department }
import ../../src/import_plan { Line }
import ../../src/importing { Preview }
import ../../src/undoing { Tally }
import ./import_rows { ImportRows }
import ./shell { Shell }
import ./undo_import { UndoImport }

data ChosenFile { name: Text, text: Text }

// What she has asked to import. A file takes the place of what was pasted.
data Source { pasted: Text = "", file: ChosenFile? = none, scope_id: Text }

type Stage = choosing | previewing(Preview) | saved(List<Line>)

view ImportScreen() at "/import" in Shell {
  live me = await Server.account.me()
  live choices = await Server.departments.list()
  live offer = await Server.undoing.offer()
  var source = Source { scope_id: @me.department_id else Scope.company.id() }
  var stage = Stage.choosing
  var times_changed = 0

  // This isn't a live query, since a preview mustn't change while she's reading it.
  fn preview() {
    asked = copy @source
    found = await Server.importing.preview(asked.file?.text else asked.pasted, asked.scope_id)
    @source = asked
    @stage = :previewing(found)
  }

  fn confirm(lines: List<Line>) {
    // allow(unchecked-edit): No refresh changes these lines.
    await Server.importing.confirm(Seen.of(lines), @source.scope_id) catch error {
      if error.code != "changed_elsewhere" { fail error }
      await preview()
      @times_changed += 1
      return
    }

    @stage = :saved(lines)
    @source = Source { scope_id: @source.scope_id }
  }

  fn start_over() {
    @stage = :choosing
    @times_changed = 0
  }

  <title>"Import a glossary"</title>
  <hgroup>
    <p><a href="/dictionary">"All acronyms"</a></p>
    <h1>"Import a glossary"</h1>
  </hgroup>
  match @stage {
    :choosing => <SourceForm source={edit @source} choices={@choices} on.send={await preview()}/>
    :previewing(found) => <PreviewPanel
      key={@times_changed}
      preview={found}
      choices={@choices}
      has_changed={@times_changed > 0}
      on.confirm={await confirm(found.lines)}
      on.cancel={start_over()}
    />
    :saved(lines) => <SavedPanel
      lines={lines}
      choices={@choices}
      can_undo={@offer is not none}
      on.again={start_over()}
    />
  }
}

view SourceForm(edit source: Source, choices: [Department], on.send) {
  var refusal: Text? = none

  action open(file: File) {
    restart if running

    @source.file = none
    @refusal = none
    if Files.size(file) > sheet.max_bytes {
      @refusal = Unreadable.too_large.message()
    } else if await Files.read_text(file) is some(text) {
      @source.file = ChosenFile { name: Files.name(file), text }
    } else {
      @refusal =
        "{Files.name(file)} can’t be read as UTF-8 text. Save it as CSV UTF-8, and try again."
    }
  }

  // allow(unchecked-edit): This only previews, and replaces nothing.
  <form
    class="card"
    data-never-store=""
    on.submit={
      @refusal = none

      // The server would turn away a much larger one without saying why.
      if @source.file is none and @source.pasted.size > sheet.max_bytes {
        fail calls.invalid(Unreadable.too_large.message())
      }

      await on.send()
    }
  >
    <p class="muted">
      "The first row names the columns: Letters, Meaning and, if you like, Department and Note. "
      "Nothing is saved until you’ve seen the preview."
    </p>
    if @source.file is some(file) {
      <div class="row">
        <strong class="file-name">{file.name}</strong>
        <button type="button" class="small" on.click={@source.file = none}>
          "Remove the file"
        </button>
      </div>
    } else {
      <label>
        "Paste a spreadsheet’s cells"
        <textarea id="cells" wrap="off" spellcheck="false" value={edit @source.pasted}></textarea>
      </label>
    }
    <div>
      <uploads.FileButton
        accept=".csv,.tsv,.txt,text/csv"
        multiple={false}
        on.files={for file in value { open(file) }}
      >
        "Choose a CSV file"
      </uploads.FileButton>
    </div>
    if @refusal is some(message) { <p class="alert danger" role="alert">{message}</p> }
    <label>
      "For rows that have no department"
      <select value={edit @source.scope_id}>
        <option value={Scope.company.id()}>{company_wide}</option>
        for department in choices { <option value={department.id}>{department.name}</option> }
      </select>
    </label>
    <footer><button class="primary" disabled={open.running}>"Preview"</button></footer>
  </form>
}

view PreviewPanel(
  preview: Preview,
  choices: [Department],
  has_changed: Bool,
  on.confirm,
  on.cancel,
) {
  live to_save = preview.lines.count(line => line.outcome is :approved | :waiting)

  if has_changed {
    <p class="alert warning" role="alert">
      "Something has changed since your preview, so nothing was saved. This is the new preview."
    </p>
  }
  <div class="prompt">
    <p role="status">
      if @to_save == 0 { "There’s nothing to save." } else { "Nothing has been saved yet." }
      if not preview.ignored.is_empty() { " Ignored columns: {preview.ignored.join(", ")}." }
    </p>
    <div class="row tight">
      <button class="ghost" on.click={on.cancel()}>"Cancel"</button>
      if @to_save > 0 {
        <button class="primary" on.click={await on.confirm()}>
          "Import {@to_save.with_noun("meaning")}"
        </button>
      }
    </div>
  </div>
  <ImportRows lines={preview.lines} choices={choices} has_counts={true}/>
}

view SavedPanel(lines: List<Line>, choices: [Department], can_undo: Bool, on.again) {
  live approved = lines.count(line => line.outcome is :approved)
  live waiting = lines.count(line => line.outcome is :waiting)
  live problems = lines.filter(line => line.outcome is :problem)
  var undone: Tally? = none

  <div class="prompt">
    <p role="status">
      if @undone is some(tally) {
        {undo_import.report(tally)}
      } else {
        "Imported {(@approved + @waiting).with_noun("meaning")}: "
        "{@approved.with_commas()} approved, and {@waiting.with_commas()} waiting for an editor."
      }
    </p>
    <div class="row tight">
      <UndoImport class="ghost" is_offered={can_undo} on.undone={@undone = value}/>
      <button autofocus={@undone is not none} on.click={on.again()}>"Import another sheet"</button>
    </div>
  </div>
  if not @problems.is_empty() {
    <h2>"{@problems.size.with_noun("row")} to correct in your spreadsheet"</h2>
    <ImportRows lines={@problems} choices={choices} has_counts={false}/>
  }
}
