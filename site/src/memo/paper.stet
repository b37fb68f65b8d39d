// The memo itself, with its acronyms spelled out.
import icons { Icon }
import widgets/toasts
import ./reading { Piece, Reading }
import ./resolving { Finding, Outcome }

// How an acronym is drawn. It's worked out once, since a memo may use it thousands of times.
data Look { outcome: Outcome, words: Text?, has_clash: Bool }

fn Look.new(finding: Finding) -> Look {
  Look {
    outcome: finding.outcome(),
    words: finding.spelled_out(),
    has_clash: not finding.clashes.is_empty(),
  }
}

pub view Paper(explained: Reading, title: Str) {
  live looks = Map.of(explained.findings.keys(), key => (key, Look(explained.findings[key])))

  <article class="card paper">
    <header>
      <h2>{title}</h2>
      <button class="small" on.click={copy_out(explained.as_text())}>
        <Icon name={icons.clipboard}/>"Copy"
      </button>
    </header>
    <p class="memo-text" dir="auto">
      for i, piece in explained.pieces key i {
        if piece.acronym is some(key) and @looks.get(key) is some(look) {
          <Acronym piece={piece} look={look}/>
        } else {
          {piece.text}
        }
      }
    </p>
  </article>
}

action copy_out(text: Text) {
  skip if running

  if await Clipboard.write(text) {
    toasts.show("Copied, with the acronyms spelled out.", kind: :success)
  } else {
    toasts.show("Your browser wouldn’t let this page copy.", kind: :error)
  }
}

// A later appearance only has a tooltip, for a reader who has forgotten.
view Acronym(piece: Piece, look: Look) {
  <span
    class="acronym {look.outcome.name}"
    class.clashing={look.has_clash}
    class.first={piece.is_first}
    data-tip={if not piece.is_first { look.words }}
  >
    <abbr>{piece.text}</abbr>
    if piece.is_first and look.words is some(words) { <span class="gloss">" [{words}]"</span> }
    if piece.is_first and look.has_clash {
      <span role="img" aria-label="Your department uses this differently">
        <Icon name={icons.triangle_alert}/>
      </span>
    }
  </span>
}
