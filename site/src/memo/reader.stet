// Where a memo is pasted and read. It's explained here in the browser, so the server never has it.
import icons { Icon }
import /share/meanings { Scope, company_wide }
import /src/departments { Department }
import /src/dictionary { Awaited, Glossary }
import ./awaiting
import ./false_friends { FalseFriends }
import ./margin { Margin }
import ./paper { Paper }
import ./reading
import ./resolving { Origin }

// These outlast the view, so that a reader can visit the dictionary and come back. Reloading the
// page or signing out loses them.
var memo = ""
var chosen: Origin? = none

data Source { origin: Origin, name: Text }

fn sources_among(choices: [Department]) -> List<Source> {
  choices.map(it => Source { origin: :from(:department(it.id)), name: it.name }) + [
    Source { origin: :from(:company), name: company_wide },
    Source { origin: :unsure, name: "I’m not sure" },
  ]
}

// `awaited` is none if it hasn't come.
pub view MemoReader(
  glossary: Glossary,
  awaited: Awaited?,
  choices: [Department],
  own: Department?,
) {
  // Nothing in here can send the memo, store it or log it.
  claim never uses network
  claim never uses Storage
  claim never uses Log
  claim never uses Stdout

  // An address reaches the server, and stays in the browser's history. Links are left to a test.
  claim never uses Nav

  live sources = sources_among(choices)
  live source = @sources.first_where(it => it.origin == @chosen)
  live index = reading.index_of(glossary.meanings)
  live own_scope = own.map(department => Scope.department(department.id))
  live explained = @source.map(it => reading.explain(@memo, @index, it.origin, @own_scope))
  live prospects = if @source is some(source) and awaited is some(all) {
    awaiting.prospects_for(source.origin, all, @index)
  } else {
    none
  }

  <div class="card stack">
    <MemoField/>
    <div class="sources" role="group" aria-labelledby="sources-label">
      <strong id="sources-label">"Where did it come from?"</strong>
      for i, choice in @sources key i {
        <button
          class="small"
          aria-pressed={choice.origin == @chosen}
          on.click={@chosen = choice.origin}
        >
          {choice.name}
        </button>
      }
    </div>
  </div>
  if @memo.is_blank() {
    <FalseFriends index={@index}/>
  } else if @explained is some(explained) and @source is some(source) {
    <div class="explained">
      <Paper explained={explained} title={title_for(source)}/>
      <Margin
        findings={explained.findings.values()}
        awaited={@prospects?.awaited_in(@memo, explained)}
        writer={source.origin.scope()}
        own_name={own?.name else ""}
      />
    </div>
  } else {
    <p class="empty">"Now choose where it came from, since that decides what its acronyms mean."</p>
  }
}

fn title_for(source: Source) -> Text {
  match source.origin {
    :from(:department(_)) => "As {source.name} means it"
    :from(:company) => "With company-wide meanings"
    :unsure => "With every department’s meanings"
  }
}

view MemoField() {
  fn clear() {
    @memo = ""
    @chosen = none
    Window.focus("memo")
  }

  <div class="stack tight">
    // Without these attributes the page or the browser would keep the text for after a reload, and
    // some browsers would send it away to check its spelling.
    <textarea
      id="memo"
      aria-label="Memo"
      placeholder="Paste a memo, an email or some minutes…"
      value={edit @memo}
      data-never-store=""
      autocomplete="off"
      spellcheck="false"
    ></textarea>
    <div class="memo-footer">
      <Icon name={icons.lock}/>
      <small>"Your memo stays in this tab. It isn’t sent to the server or saved."</small>
      <button class="small ghost" disabled={@memo.is_empty()} on.click={clear()}>"Clear"</button>
    </div>
  </div>
}
