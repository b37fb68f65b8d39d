// The memo itself, with its acronyms spelled out.
import icons { Icon }
import widgets/toasts
import ./reading { Piece, Reading }
import ./resolving { Finding }

pub view Paper(explained: Reading, title: Str) {
  <article class="card paper">
    <header>
      <h2>{title}</h2>
      <button class="small" on.click={copy_out(explained.as_text())}>
        <Icon name={icons.clipboard}/>"Copy"
      </button>
    </header>
    <p class="memo-text" dir="auto">
      for i, piece in explained.pieces key i {
        if explained.finding_for(piece) is some(finding) {
          <Acronym piece={piece} finding={finding}/>
        } else {
          {piece.text}
        }
      }
    </p>
  </article>
}

action copy_out(text: Text) {
  skip if running

  if await Clipboard.write(text) {
    toasts.show("Copied, with the acronyms spelled out.", kind: :success)
  } else {
    toasts.show("Your browser wouldn’t let this page copy.", kind: :error)
  }
}

// A later appearance only has a tooltip, for a reader who has forgotten.
view Acronym(piece: Piece, finding: Finding) {
  live words = finding.spelled_out()
  live has_clash = not finding.clashes.is_empty()

  <span
    class="acronym {finding.outcome().name}"
    class.clashing={@has_clash}
    class.first={piece.is_first}
    data-tip={if not piece.is_first { @words }}
  >
    <abbr>{piece.text}</abbr>
    if piece.is_first and @words is some(words) { <span class="gloss">" [{words}]"</span> }
    if piece.is_first and @has_clash {
      <span role="img" aria-label="Your department uses this differently">
        <Icon name={icons.triangle_alert}/>
      </span>
    }
  </span>
}
