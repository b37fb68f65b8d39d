// The notes beside a memo, with what most needs the reader's attention first.
import icons { Icon }
import /share/letters { key_of }
import /share/meanings { Meaning, Scope }
import ../suggest_dialog
import ./resolving { Finding, Sense, senses_of }

// `awaited` has the keys of the acronyms that a waiting suggestion would explain, and `writer` is
// where the memo came from. Each is none if it isn't known.
pub view Margin(findings: [Finding], awaited: Set<Text>?, writer: Scope?, own_name: Str) {
  live clashing = findings.filter(finding => not finding.clashes.is_empty())
  live tied = findings.filter(finding => finding.outcome() is :tied)
  live unexplained = findings.filter(finding => finding.outcome() is :unexplained)
  live clear = findings.filter(finding => finding.outcome() is :clear)

  <aside class="margin" aria-label="Notes on the memo">
    if findings.is_empty() { <p class="empty">"No acronyms were found in this memo."</p> }
    <Notes class="clashing" title="Different in {own_name}" findings={@clashing}>
      view note(finding) { <Warning finding={finding} own_name={own_name}/> }
    </Notes>
    <Notes class="tied" title="Could mean either" findings={@tied}>
      view note(finding) { <Meanings all={finding.applies}/> }
    </Notes>
    <Notes class="unexplained" title="Not explained yet" findings={@unexplained}>
      view note(finding) {
        <Gap finding={finding} is_awaited={awaited?.has(key_of(finding.letters))} writer={writer}/>
      }
    </Notes>
    <Notes class="clear" title="Spelled out" findings={@clear}>
      view note(finding) { <Meanings all={finding.applies}/> }
    </Notes>
  </aside>
}

view Notes(title: Str, findings: [Finding], note: view(Finding), ...div) {
  <div hidden={findings.is_empty()} ...>
    <h2>"{title} " <span class="badge">"{findings.size}"</span></h2>
    <ul>
      for finding in findings key finding.letters {
        <li><strong>{finding.letters}</strong> <div>note(finding)</div></li>
      }
    </ul>
  </div>
}

view Warning(finding: Finding, own_name: Str) {
  live familiar = finding.clashes.map(meaning => meaning.expansion).join(" or ")

  <p>
    if finding.clashes.all(meaning => meaning.scope is :company) {
      "{own_name} uses the company-wide "
    } else {
      "{own_name} uses it for "
    }
    <em>{@familiar}</em>
    if finding.spelled_out() is some(words) {
      ", but here it’s " <b>{words}</b> "."
    } else {
      ", but the writer may not."
    }
  </p>
}

view Meanings(all: [Meaning]) { <Senses senses={senses_of(all)}/> }

pub view Senses(senses: [Sense]) {
  for sense in senses {
    <p>
      "{sense.expansion} "
      <span class="badges">
        for sharer in sense.sharers { <span class="badge">{sharer.used_by}</span> }
      </span>
      for note in Set.of(sense.sharers.map(sharer => sharer.note)) if not note.is_empty() {
        <small>{note}</small>
      }
    </p>
  }
}

table gap_text(is_awaited: Bool?, has_hints: Bool) -> Str {
  some(false) | false => "Nobody has explained this."
  some(false) | true  => "Only explained elsewhere:"
  some(true)  | false => "A suggestion is waiting for approval."
  some(true)  | true  => "A suggestion is waiting for approval. Only explained elsewhere:"
  none        | false => "Suggestions haven’t loaded."
  none        | true  => "Suggestions haven’t loaded. Only explained elsewhere:"
}

view Gap(finding: Finding, is_awaited: Bool?, writer: Scope?) {
  <div class="gap">
    <p class="muted">{gap_text(is_awaited, not finding.hints.is_empty())}</p>
    <button
      class="small"
      aria-label="Explain {finding.letters}"
      on.click={suggest_dialog.open(finding.letters, writer)}
    >
      <Icon name={icons.plus}/>"Explain"
    </button>
  </div>
  <Meanings all={finding.hints}/>
}
