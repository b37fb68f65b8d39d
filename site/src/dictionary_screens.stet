// The whole dictionary, and the page for one acronym.
import extra/data_table { DataTable, Query }
import ../../share/sheet
import ../../src/dictionary
import ../../src/listing { Listed }
import ./dictionary_rows
import ./entry_card { EntryCard }
import ./shell { Shell }
import ./suggest_dialog

view DictionaryScreen(
  edit search: Text = "",
  edit filter: Text = "",
  edit sort: Text = "",
  edit page: Int = 1,
  edit page_size: Int = 25,
) at "/dictionary" in Shell {
  live glossary = await Server.dictionary.glossary()
  live query = Query {
    search: @search,
    filter: @filter,
    sort: @sort,
    page: @page,
    page_size: @page_size,
  }

  live columns = [
    data_table.column("letters", "Letters", cell_class: "card-top", also_shows: ["also_found_by"]),
    data_table.column("expansion", "Meaning", cell_class: "wrap", also_shows: ["note"]),
    data_table.column("used_by", "Department", filter: true),
  ]
  live other_spellings = dictionary_rows.other_spellings(@glossary.meanings, @search)
  live rows = dictionary_rows.rows_of(@glossary.meanings, @other_spellings)
  live table = data_table.table(
    @rows,
    meaning => meaning.id,
    @columns,
    @query,
    default_sort: "letters",
    on.query: (@search, @filter, @sort, @page, @page_size) = value.parts(),
  )

  // It has every meaning, whatever the table is showing.
  fn download() {
    text = sheet.write(@glossary.meanings)
    Files.download(Files.from_bytes("acronyms.csv", "text/csv", text.bytes))
  }

  <title>"Dictionary"</title>
  <header>
    <hgroup>
      <h1>"Dictionary"</h1>
      <p>"Every approved meaning, and who uses it."</p>
    </hgroup>
    <div class="row tight">
      <a class="button" href="/import">"Import"</a>
      <button on.click={download()}>"Download"</button>
      <button class="primary" on.click={suggest_dialog.open()}>"Suggest a meaning"</button>
    </div>
  </header>
  <DataTable table={@table} label="Meanings" empty="No meaning has been approved yet.">
    view cell(meaning, field) {
      match field {
        "letters" => <a class="row-link letters" href="/dictionary/{meaning.letters}">
          {meaning.letters}
        </a>
        "expansion" => <div class="with-note">
          {meaning.expansion} <small class="muted">{meaning.note}</small>
        </div>
        else => <span class="badge" class.primary={meaning.is_company_wide}>{meaning.used_by}</span>
      }
    }
  </DataTable>
}

view AcronymScreen(letters: Text) at "/dictionary/{letters}" in Shell {
  live found = await Server.dictionary.look_up(letters)

  <title>{letters}</title>
  <header>
    <hgroup>
      <p><a href="/dictionary">"All acronyms"</a></p>
      <h1 class="headword">{letters}</h1>
    </hgroup>
    <button on.click={suggest_dialog.open(letters)}>"Suggest a meaning"</button>
  </header>
  if @found.is_empty() { <p class="empty">"Nobody has explained {letters} yet."</p> }
  <Entries title="In use" found={@found.filter(it => it.entry.status is :approved)}/>
  <Entries title="Waiting for approval" found={@found.filter(it => it.entry.status is :waiting)}/>
  <Entries title="Not in use" found={@found.filter(it => it.entry.status is :declined | :retired)}/>
}

view Entries(title: Str, found: [Listed]) {
  if found.is_empty() { return }

  <section>
    <h2>{title}</h2>
    <ul class="entries" tabindex="-1">
      for listed in found key listed.entry.id { <EntryCard listed={listed}/> }
    </ul>
  </section>
}
