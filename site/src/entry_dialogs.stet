// The forms that an entry's buttons open.
import editing { Draft }
import widgets/dialog
import ../../src/entry { Reason }
import ../../src/listing { Listed }
import ../../src/suggestions
import ./layout { Field }

pub view RewordDialog(listed: Listed, on.close) {
  var draft = Draft.of(listed.entry.wording)

  // An imported meaning may have line breaks, which it keeps unless its words are changed.
  fn set_expansion(typed: Str) {
    saved = listed.entry.wording.expansion
    editing.enter(edit @draft.expansion, if typed == on_one_line(saved) { saved } else { typed })
  }

  <dialog.AlertDialog aria-label="Rewording" on.close={on.close()}>
    <form
      edits={edit @draft}
      key={listed.entry.id}
      on.submit={
        await Server.suggestions.reword(listed.entry.id, form)
        on.close()
      }
    >
      <h2>"{listed.entry.letters} ({listed.used_by})"</h2>
      <Field
        label="Stands for"
        value={on_one_line(@draft.expansion.text())}
        on.input={set_expansion(value)}
        form-part={edit @draft.expansion}
        required
      />
      <label>"Note (optional)" <textarea rows="2" value={edit @draft.note}></textarea></label>
      <footer>
        <button type="button" on.click={on.close()}>"Cancel"</button>
        <button class="primary">
          if listed.entry.status is :declined { "Suggest it again" } else { "Save" }
        </button>
      </footer>
    </form>
  </dialog.AlertDialog>
}

// A field that has one line would drop a line break, and run the words on each side together.
fn on_one_line(text: Str) -> Text {
  var line = Text(text)
  for line_break in ["\r\n", "\r", "\n", "\u{b}", "\u{c}", "\u{85}", "\u{2028}", "\u{2029}"] {
    line = line.replace(line_break, " ")
  }

  line
}

pub data Answer { reason: Reason }

pub view ReasonDialog(
  verb: Str,
  question: Str,
  readers: Str,
  is_ready: Bool = true,
  children: view(),
  on.send: Answer,
  on.close,
) {
  <dialog.AlertDialog aria-label="Turning down" on.close={on.close()}>
    <form
      on.submit={
        await on.send(form)
        on.close()
      }
    >
      <h2>{question}</h2>
      children()
      <label>"Reason" <textarea name="reason" rows="3" required></textarea></label>
      <p class="muted">"Only {readers} will see the reason."</p>
      <footer>
        <button type="button" on.click={on.close()}>"Cancel"</button>
        <button class="danger" disabled={not is_ready}>{verb}</button>
      </footer>
    </form>
  </dialog.AlertDialog>
}
